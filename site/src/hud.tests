import test_tabs { css }
import ./testing/reading {
  expect_fit, expect_fit_on_phones, report, shows_hint, shows_top_of_help, tally,
}
import ./testing/viewing { Viewing }

with test_tabs

test "the tally falls at a flush, and rises as families meet" {
  set_time_limit(5m)
  var view = Viewing()
  view.skip(1s)
  expect tally(view) == ["{view.twin.field.flock.together_count()} of 240 families together"]
  expect view.twin.field.flock.together_count() > 235

  view.skip(9s)
  expect tally(view) == ["0 of 240 families together"]

  view.skip(35s)
  whole = view.twin.field.flock.families.count(covey => covey.home is not none)
  expect whole > 20 and tally(view) == ["{whole} of 240 families together"]

  view.tab.click("Flush the field")
  view.skip(8s)
  expect tally(view) == ["0 of 240 families together"]
}

test "the hint shows only while the fox is left to itself" {
  set_time_limit(5m)
  var view = Viewing()
  view.skip(1s)
  expect shows_hint(view)
  view.tab.press("space")
  view.skip(1s)
  expect not shows_hint(view)
  view.skip(12s)
  expect shows_hint(view)
}

test "the fox can pounce while Shift makes it creep" {
  set_time_limit(5m)
  var view = Viewing()
  view.skip(1s)
  view.tab.key_down("shift")
  view.skip(500ms)
  expect shows_hint(view)
  view.tab.press("space")
  view.skip(500ms)
  expect not shows_hint(view)
}

test "after a click on a button, Space pounces and doesn't press that button again" {
  set_time_limit(5m)
  var view = Viewing()
  view.skip(1s)
  view.tab.click("Turn sound on")
  view.tab.press("space")
  view.skip(500ms)
  expect view.tab.is_visible("Turn sound off") and not shows_hint(view)
}

test "Space on the card's button closes the card" {
  set_time_limit(5m)
  var view = Viewing()
  view.tab.press("q")
  view.skip(1s)
  view.tab.press_in("Back to the fox", "space")
  view.skip(500ms)
  expect view.tab.count(css(".diary")) == 0
}

test "no button takes the keys from the meadow by a click, or makes the fox pounce by Space" {
  set_time_limit(5m)
  is_by_mouse = each(true, false)
  buttons: List<Text> = [
    "Flush the field", "Follow a quail", "Zoom out", "Zoom in", "Turn sound on", "Back to the fox",
    "Help",
  ]
  var view = Viewing()
  view.tab.press("q")
  view.skip(1s)

  // The other one starts a hunt, and is tried in hunting.tests.
  expect view.tab.count(css("button")) == buttons.size + 1
  for label in buttons {
    if is_by_mouse { view.tab.click(label) } else { view.tab.press_in(label, "space") }
    view.skip(500ms)
    if label == "Help" { view.tab.click("Back to the meadow") }
    expect shows_hint(view)
    if is_by_mouse { expect view.tab.is_focused(css("canvas")) }
  }

  expect view.tab.count(css(".diary")) == 0 and view.tab.is_visible("Turn sound off")
}

// The page when it has the most to say: the hint, and the card of a bird with seven relatives.
fn at_its_fullest(has_touch: Bool = false) -> Viewing {
  var view = Viewing(has_touch: has_touch)
  while view.tab.count(css(".diary li")) < 7 {
    view.tab.press("q")
    view.skip(250ms)
  }

  expect shows_hint(view)
  view
}

test "on a phone that's held sideways, the buttons don't cover the card" {
  set_time_limit(5m)
  view = at_its_fullest()
  view.tab.resize(667, 320)
  expect not view.tab.bounding_box(css(".diary")).overlaps(view.tab.bounding_box(css(".tools")))
}

test "in a window of any shape, all the words are on the screen and none covers another" {
  set_time_limit(10m)
  view = at_its_fullest()
  for width in [320, 432, 433, 529, 568, 577, 740, 1280] {
    for height in [320, 360, 400, 401, 568, 800] {
      if max(width, height) < 568 { continue }  // No phone is that small.
      expect_fit(view, ".glass", width, height)
      view.tab.click("Help")
      expect shows_top_of_help(view)
      view.tab.press("escape")
    }
  }
}

test "the way into a hunt, and the hunt itself, fit a phone either way up" {
  set_time_limit(5m)
  var view = at_its_fullest(has_touch: true)
  expect_fit_on_phones(view, ".glass")
  expect_fit_on_phones(view, "button")
  view.tab.tap("Start a hunt")
  view.tab.press("space")
  view.skip(1s)
  expect report(view).size == 1
  expect_fit_on_phones(view, ".glass")
  expect_fit_on_phones(view, "button")
}
