// A followed quail on the page: its card, its marks on the meadow and their names.
import shading { Vec2, vec2 }
import test_tabs { css }
import ./diary
import ./field/poses { Figure }
import ./rules/bird { Clue }
import ./scene/ink
import ./scene/light
import ./testing/viewing { Viewing, coverage, is_brown, window_size }

with test_tabs

// The followed bird, and the clues that it may have a mark for.
fn followed(view: Viewing) -> (Figure, List<Clue>) {
  figure = view.twin.followed_figure() else panic("No bird is followed.")
  member = view.twin.field.flock.families[figure.family].birds[figure.rank]
  hidden = member.clues.filter(clue => not clue.is_in_sight(view.twin.field.tick()))
  (figure, hidden + [member.fox].filter_map(clue => clue))
}

fn follow_next(edit view: Viewing) {
  view.tab.click("Follow a quail")
  view.twin.obey(:follow_quail)
}

// A mark's tail, belly and head, and the fog on each side of it.
const mark_parts: List<Vec2> = [vec2(-0.3, 0), vec2(0, 0.1), vec2(0.4, -0.24)]
const beside_mark: List<Vec2> = [vec2(-0.2, -0.7), vec2(0.2, 0.7)]

// Where the followed bird has heard a relative, if that mark lies on plain fog, and is clear of the
// other marks, their leashes and the circle of the bird's sight.
fn lone_guess(view: Viewing) -> Vec2? {
  (figure, marked) = followed(view)
  clues = view.twin.field.flock.families[figure.family].birds[figure.rank].clues
  guess = try clues.first_where(clue => {
    at = clue.at.meters()
    is_apart = (at - figure.before.at).length() > 8 and marked.all(other => {
      off_leash = ink.taper(at, figure.before.at, other.at.meters(), 0, 0)
      other == clue or (off_leash > 1 and (other.at.meters() - at).length() > 3.4)
    })

    clue.sense == :heard
      and is_apart
      and (mark_parts + beside_mark).all(part => view.shows_only_fog(at + part))
  })

  guess.at.meters()
}

// Follows one quail after another, until there's such a mark to look at.
fn follow_until_guess(edit view: Viewing) -> Vec2 {
  for _ in 0..240 {
    follow_next(edit view)
    view.skip(500ms)
    guess = lone_guess(view) else continue
    view.pass(0ms)
    return guess
  }

  panic("It didn't happen in two minutes.")
}

test "a followed quail has a mark where it believes a relative to be" {
  set_time_limit(10m)
  var view = Viewing()
  view.skip(17s)
  guess = follow_until_guess(edit view)
  (figure, _) = followed(view)

  // The mark is a wash of the family's color, so how it looks depends on the fog that's under it.
  // It thins from 0.7 to 0.3 as the news ages.
  fog = view.color_at(guess + beside_mark[0]).mix(view.color_at(guess + beside_mark[1]), 0.5)
  paint = light.family_color(figure.family) * 1.2 + 0.15
  for part in mark_parts {
    expect coverage(view.color_at(guess + part), fog, paint) is some(wash) and 0.2 < wash < 0.75
  }

  // The relative's name hangs just below it.
  clues = view.twin.field.flock.families[figure.family].birds[figure.rank].clues
  rank = clues.find_where(clue => clue.at.meters() == guess) else panic("It's a relative's.")
  label = view.tab.bounding_box(css(".names span", text: diary.name_of(figure.family, rank)))
  mark = view.pixel_of(guess)
  expect (F32(label.x + label.width / 2.0) - mark.x).abs() < 1 and 0 < F32(label.y) - mark.y < 12
  expect view.tab.bounding_boxes(css(".names span"))
    .all(box => box.width <= 60.0 and box.height <= 17.0)
}

test "following a quail shows it, and what it knows" {
  set_time_limit(5m)
  var view = Viewing()
  view.skip(14s)
  expect view.tab.count(css(".diary")) == 0
  follow_next(edit view)
  view.skip(3s)

  figure = view.pass_until(seen => {
    (bird, marked) = followed(seen)
    is_marked = marked.any(clue => (clue.at.meters() - bird.before.at).length() < 2.7)
    if seen.is_open(bird.before.at) and not is_marked { bird } else { none }
  })

  expect (view.pixel_of(figure.before.at) - window_size / 2).length() < 30
  expect is_brown(view.color_at(figure.before.at))

  page = view.twin.status().diary else panic("It has a diary.")
  expect view.tab.texts(css(".diary hgroup")) == ["{page.name} {page.doing} · {page.count}"]
  expect view.tab.texts(css(".diary li"))
    == page.relatives.map(entry => "{entry.name} {entry.news}")
  expect view.tab.texts(css(".nerve")) == ["{page.fox} nerve to call {page.nerve}%"]
  expect view.tab.has_text(css(".diary"), "The white circle is its sight.")
  expect view.tab.count(css(".names span")) > 0

  view.tab.click("Back to the fox")
  view.skip(250ms)
  expect view.tab.count(css(".diary")) == 0 and view.tab.count(css(".names span")) == 0
}
