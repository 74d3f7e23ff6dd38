import shading { vec2 }
import test_tabs { css, role }
import ./viewing { Viewing }

with test_tabs

const hint = "Drag to lead the fox and roll the fog. Tap to pounce."

fn tally(view: Viewing) -> List<Text> { view.tab.texts(css(".tally p")) }

test "the tally falls at a flush, and rises as families meet" {
  set_time_limit(2m)
  var view = Viewing()
  view.skip(1s)
  expect tally(view) == ["{view.twin.field.flock.together_count()} of 240 families together"]
  expect view.twin.field.flock.together_count() > 235

  view.skip(9s)
  expect tally(view) == ["0 of 240 families together"]

  view.skip(35s)
  whole = view.twin.field.flock.families.count(covey => covey.home is not none)
  expect whole > 20 and tally(view) == ["{whole} of 240 families together"]

  view.tab.click("Flush the field")
  view.skip(8s)
  expect tally(view) == ["0 of 240 families together"]
}

test "the hint shows only while the fox is left to itself" {
  set_time_limit(2m)
  var view = Viewing()
  view.skip(1s)
  expect view.tab.is_visible(hint)
  view.tab.press("space")
  view.skip(1s)
  expect not view.tab.is_visible(hint)
  view.skip(12s)
  expect view.tab.is_visible(hint)
}

test "the help opens from the keyboard, and everything fits a phone" {
  set_time_limit(2m)
  var view = Viewing()
  view.tab.resize(360, 640)
  view.skip(1s)
  for box in view.tab.bounding_boxes(css(".glass")) {
    expect box.x >= 0.0 and box.x + box.width <= 360.0
  }

  view.tab.press_in("Help", "space")
  expect view.tab.has_text(role(:dialog), "You are the fox.")
  view.tab.click("Back to the meadow")
  expect not view.tab.is_visible(role(:dialog))
}
