import shading { Vec2, vec2 }
import test_tabs { css, role }
import ./field/poses { Figure }
import ./rules/bird { Clue }
import ./scene/ink
import ./testing/reading { expect_fit, shows_hint, tally }
import ./testing/viewing { Viewing, coverage, is_brown, window_size }
import ./whistles

with test_tabs

test "the tally falls at a flush, and rises as families meet" {
  set_time_limit(5m)
  var view = Viewing()
  view.skip(1s)
  expect tally(view) == ["{view.twin.field.flock.together_count()} of 240 families together"]
  expect view.twin.field.flock.together_count() > 235

  view.skip(9s)
  expect tally(view) == ["0 of 240 families together"]

  view.skip(35s)
  whole = view.twin.field.flock.families.count(covey => covey.home is not none)
  expect whole > 20 and tally(view) == ["{whole} of 240 families together"]

  view.tab.click("Flush the field")
  view.skip(8s)
  expect tally(view) == ["0 of 240 families together"]
}

test "the hint shows only while the fox is left to itself" {
  set_time_limit(5m)
  var view = Viewing()
  view.skip(1s)
  expect shows_hint(view)
  view.tab.press("space")
  view.skip(1s)
  expect not shows_hint(view)
  view.skip(12s)
  expect shows_hint(view)
}

test "the fox can pounce while Shift makes it creep" {
  set_time_limit(5m)
  var view = Viewing()
  view.skip(1s)
  view.tab.key_down("shift")
  view.skip(500ms)
  expect shows_hint(view)
  view.tab.press("space")
  view.skip(500ms)
  expect not shows_hint(view)
}

test "after a click on a button, Space pounces and doesn't press that button again" {
  set_time_limit(5m)
  var view = Viewing()
  view.skip(1s)
  view.tab.click("Turn sound on")
  view.tab.press("space")
  view.skip(500ms)
  expect view.tab.is_visible("Turn sound off") and not shows_hint(view)
}

test "Space on the card's button closes the card" {
  set_time_limit(5m)
  var view = Viewing()
  view.tab.press("q")
  view.skip(1s)
  view.tab.press_in("Back to the fox", "space")
  view.skip(500ms)
  expect view.tab.count(css(".diary")) == 0
}

test "no button takes the keys from the meadow by a click, or makes the fox pounce by Space" {
  set_time_limit(5m)
  is_by_mouse = each(true, false)
  buttons: List<Text> = [
    "Flush the field", "Follow a quail", "Zoom out", "Zoom in", "Turn sound on", "Back to the fox",
    "Help",
  ]
  var view = Viewing()
  view.tab.press("q")
  view.skip(1s)

  // The other one starts a hunt, and is tried in hunting.tests.
  expect view.tab.count(css("button")) == buttons.size + 1
  for label in buttons {
    if is_by_mouse { view.tab.click(label) } else { view.tab.press_in(label, "space") }
    view.skip(500ms)
    if label == "Help" { view.tab.click("Back to the meadow") }
    expect shows_hint(view)
    if is_by_mouse { expect view.tab.is_focused(css("canvas")) }
  }

  expect view.tab.count(css(".diary")) == 0 and view.tab.is_visible("Turn sound off")
}

test "holding M turns the sound on and leaves it on" {
  set_time_limit(5m)
  var view = Viewing()
  view.skip(1s)
  view.tab.key_down("m")
  view.tab.key_repeat("m")
  expect view.tab.is_visible("Turn sound off")
}

test "the help opens from the keyboard, and everything fits a phone" {
  set_time_limit(5m)
  var view = Viewing()
  view.tab.resize(360, 640)
  view.skip(1s)
  expect_fit(view, ".glass", 360, 640)
  view.tab.press_in("Help", "space")
  expect view.tab.has_text(role(:dialog), "You are the fox.")
  view.tab.click("Back to the meadow")
  expect not view.tab.is_visible(role(:dialog))
}

// The followed bird, and the clues that it may have a mark for.
fn followed(view: Viewing) -> (Figure, List<Clue>) {
  figure = view.twin.followed_figure() else panic("No bird is followed.")
  member = view.twin.field.flock.families[figure.family].birds[figure.rank]
  hidden = member.clues.filter(clue => not clue.is_in_sight(view.twin.field.tick()))
  (figure, hidden + [member.fox].filter_map(clue => clue))
}

fn follow_next(edit view: Viewing) {
  view.tab.click("Follow a quail")
  view.twin.obey(:follow_quail)
}

// The page when it has the most to say: the hint, and the card of a bird with seven relatives.
fn at_its_fullest() -> Viewing {
  var view = Viewing()
  while view.tab.count(css(".diary li")) < 7 {
    follow_next(edit view)
    view.skip(250ms)
  }

  expect shows_hint(view)
  view
}

fn shows_top_of_help(view: Viewing) -> Bool {
  view.tab.bounding_box(css("dialog h2")).y >= view.tab.bounding_box(css("dialog")).y
}

test "on a phone that's held sideways, the buttons don't cover the card" {
  set_time_limit(5m)
  view = at_its_fullest()
  view.tab.resize(667, 320)
  expect not view.tab.bounding_box(css(".diary")).overlaps(view.tab.bounding_box(css(".tools")))
}

test "in a short window, the help opens at its beginning" {
  set_time_limit(5m)
  var view = Viewing()
  view.skip(1s)
  view.tab.click("Help")
  expect shows_top_of_help(view)
}

test "in a window of any shape, all the words are on the screen and none covers another" {
  set_time_limit(10m)
  view = at_its_fullest()
  for width in [320, 432, 433, 529, 568, 577, 740, 1280] {
    for height in [320, 360, 400, 401, 568, 800] {
      if max(width, height) < 568 { continue }  // No phone is that small.
      expect_fit(view, ".glass", width, height)
      view.tab.click("Help")
      expect shows_top_of_help(view)
      view.tab.press("escape")
    }
  }
}

// A mark's tail, belly and head, and the fog on each side of it.
const mark_parts: List<Vec2> = [vec2(-0.3, 0), vec2(0, 0.1), vec2(0.4, -0.24)]
const beside_mark: List<Vec2> = [vec2(-0.2, -0.7), vec2(0.2, 0.7)]

// Where the followed bird has heard a relative, if that mark lies on plain fog, and is clear of the
// other marks, their leashes and the circle of the bird's sight.
fn lone_guess(view: Viewing) -> Vec2? {
  (figure, marked) = followed(view)
  clues = view.twin.field.flock.families[figure.family].birds[figure.rank].clues
  guess = try clues.first_where(clue => {
    at = clue.at.meters()
    is_apart = (at - figure.before.at).length() > 8 and marked.all(other => {
      off_leash = ink.taper(at, figure.before.at, other.at.meters(), 0, 0)
      other == clue or (off_leash > 1 and (other.at.meters() - at).length() > 3.4)
    })

    clue.sense == :heard
      and is_apart
      and (mark_parts + beside_mark).all(part => view.shows_only_fog(at + part))
  })

  guess.at.meters()
}

// Follows one quail after another, until there's such a mark to look at.
fn follow_until_guess(edit view: Viewing) -> Vec2 {
  for _ in 0..240 {
    follow_next(edit view)
    view.skip(500ms)
    guess = lone_guess(view) else continue
    view.pass(0ms)
    return guess
  }

  panic("It didn't happen in two minutes.")
}

test "a followed quail has a mark where it believes a relative to be" {
  set_time_limit(10m)
  var view = Viewing()
  view.skip(17s)
  guess = follow_until_guess(edit view)
  (figure, _) = followed(view)

  // The mark is a wash of the family's color, so how it looks depends on the fog that's under it.
  // It thins from 0.7 to 0.3 as the news ages.
  fog = view.color_at(guess + beside_mark[0]).mix(view.color_at(guess + beside_mark[1]), 0.5)
  paint = light.family_color(figure.family) * 1.2 + 0.15
  for part in mark_parts {
    expect coverage(view.color_at(guess + part), fog, paint) is some(wash) and 0.2 < wash < 0.75
  }

  // The relative's name hangs just below it.
  clues = view.twin.field.flock.families[figure.family].birds[figure.rank].clues
  rank = clues.find_where(clue => clue.at.meters() == guess) else panic("It's a relative's.")
  label = view.tab.bounding_box(css(".names span", text: diary.name_of(figure.family, rank)))
  mark = view.pixel_of(guess)
  expect (F32(label.x + label.width / 2.0) - mark.x).abs() < 1 and 0 < F32(label.y) - mark.y < 12
  expect view.tab.bounding_boxes(css(".names span"))
    .all(box => box.width <= 60.0 and box.height <= 17.0)
}

test "following a quail shows it, and what it knows" {
  set_time_limit(5m)
  var view = Viewing()
  view.skip(14s)
  expect view.tab.count(css(".diary")) == 0
  follow_next(edit view)
  view.skip(3s)

  figure = view.pass_until(seen => {
    (bird, marked) = followed(seen)
    is_marked = marked.any(clue => (clue.at.meters() - bird.before.at).length() < 2.7)
    if seen.is_open(bird.before.at) and not is_marked { bird } else { none }
  })

  expect (view.pixel_of(figure.before.at) - window_size / 2).length() < 30
  expect is_brown(view.color_at(figure.before.at))

  page = view.twin.status().diary else panic("It has a diary.")
  expect view.tab.texts(css(".diary hgroup")) == ["{page.name} {page.doing} · {page.count}"]
  expect view.tab.texts(css(".diary li"))
    == page.relatives.map(entry => "{entry.name} {entry.news}")
  expect view.tab.texts(css(".nerve")) == ["{page.fox} nerve to call {page.nerve}%"]
  expect view.tab.has_text(css(".diary"), "The white circle is its sight.")
  expect view.tab.count(css(".names span")) > 0

  view.tab.click("Back to the fox")
  view.skip(250ms)
  expect view.tab.count(css(".diary")) == 0 and view.tab.count(css(".names span")) == 0
}

test "sound begins off, and plays the calls without a fault once it's on" {
  set_time_limit(5m)
  var view = Viewing()
  view.skip(10s)
  view.tab.click("Turn sound on")
  view.skip(5s)
  expect not whistles.heard(view.twin.field.calls, 0, view.twin.camera.view()).is_empty()
  expect view.tab.is_visible("Turn sound off")
  view.tab.press("m")
  expect view.tab.is_visible("Turn sound on")
}
