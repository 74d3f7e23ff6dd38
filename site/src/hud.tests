import shading { vec2 }
import test_tabs { css, role }
import ./viewing { Viewing, is_brown, is_vivid, window_size }
import ./whistles

with test_tabs

const hint = "Drag to lead the fox and roll the fog. Tap to pounce."

fn tally(view: Viewing) -> List<Text> { view.tab.texts(css(".tally p")) }

test "the tally falls at a flush, and rises as families meet" {
  set_time_limit(5m)
  var view = Viewing()
  view.skip(1s)
  expect tally(view) == ["{view.twin.field.flock.together_count()} of 240 families together"]
  expect view.twin.field.flock.together_count() > 235

  view.skip(9s)
  expect tally(view) == ["0 of 240 families together"]

  view.skip(35s)
  whole = view.twin.field.flock.families.count(covey => covey.home is not none)
  expect whole > 20 and tally(view) == ["{whole} of 240 families together"]

  view.tab.click("Flush the field")
  view.skip(8s)
  expect tally(view) == ["0 of 240 families together"]
}

test "the hint shows only while the fox is left to itself" {
  set_time_limit(5m)
  var view = Viewing()
  view.skip(1s)
  expect view.tab.is_visible(hint)
  view.tab.press("space")
  view.skip(1s)
  expect not view.tab.is_visible(hint)
  view.skip(12s)
  expect view.tab.is_visible(hint)
}

test "the help opens from the keyboard, and everything fits a phone" {
  set_time_limit(5m)
  var view = Viewing()
  view.tab.resize(360, 640)
  view.skip(1s)
  for box in view.tab.bounding_boxes(css(".glass")) {
    expect box.x >= 0.0 and box.x + box.width <= 360.0
  }

  view.tab.press_in("Help", "space")
  expect view.tab.has_text(role(:dialog), "You are the fox.")
  view.tab.click("Back to the meadow")
  expect not view.tab.is_visible(role(:dialog))
}

test "following a quail shows it, what it knows, and where it believes its family to be" {
  set_time_limit(5m)
  var view = Viewing()
  view.skip(14s)
  expect view.tab.count(css(".diary")) == 0
  view.tab.click("Follow a quail")
  view.twin.obey(:follow_quail)
  view.skip(3s)

  guess = view.pass_until(seen => {
    figure = try seen.twin.followed_figure()
    clues = seen.twin.field.flock.families[figure.family].birds[figure.rank].clues
    clues.first_where(
      clue => clue.sense == :heard
        and seen.twin.field.tick() - clue.when < 90
        and seen.shows(clue.at.meters())
        and seen.is_quiet(clue.at.meters())
    )
  })

  figure = view.twin.followed_figure() else panic("It's being followed.")
  expect (view.pixel_of(figure.before.at) - window_size / 2).length() < 30
  expect is_brown(view.color_at(figure.before.at))
  ghost = guess.at.meters()
  for part in [vec2(-0.3, 0), vec2(0, 0.1), vec2(0.4, -0.24)] {
    expect is_vivid(view.color_at(ghost + part), figure.family)
  }

  page = view.twin.status().diary else panic("It has a diary.")
  expect view.tab.texts(css(".diary hgroup")) == ["{page.name} {page.doing} · {page.count}"]
  expect view.tab.texts(css(".diary li"))
    == page.relatives.map(entry => "{entry.name} {entry.news}")
  expect view.tab.texts(css(".nerve")) == ["{page.fox} nerve to call {page.nerve}%"]

  view.tab.click("Back to the fox")
  view.skip(250ms)
  expect view.tab.count(css(".diary")) == 0
}

test "sound begins off, and plays the calls without a fault once it's on" {
  set_time_limit(5m)
  var view = Viewing()
  view.skip(10s)
  view.tab.click("Turn sound on")
  view.skip(5s)
  expect not whistles.heard(view.twin.field.calls, 0, view.twin.camera.view()).is_empty()
  expect view.tab.is_visible("Turn sound off")
  view.tab.press("m")
  expect view.tab.is_visible("Turn sound on")
}
