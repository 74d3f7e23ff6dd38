// Steering keys that are held on the page while the fox is stopped, or the page can't hear them.
// The twin is only told of those that ought to move it.
import shading { Vec2, vec2 }
import test_tabs
import ./testing/reading { clock, is_low, shows_hint }
import ./testing/viewing { Viewing, page_in_hunt, until_landing }

with test_tabs

fn steer_twin(edit view: Viewing, heading: Vec2) {
  view.twin.obey(:fresh_key)
  view.twin.obey(:steer(heading, false))
}

// The view lags behind a running fox, so where it's drawn shows which way it's going.
fn expect_run(edit view: Viewing, heading: Vec2) {
  steer_twin(edit view, heading)
  view.pass_to_fox(2s)
  expect view.twin.field.fox.speed > 7 and view.shows_fox()
}

fn expect_stand(edit view: Viewing) {
  view.pass_to_fox(1s)
  expect view.twin.field.fox.speed < 0.01 and view.shows_fox()
}

test "letting go of one of two opposite keys leaves the fox low" {
  set_time_limit(5m)
  (first, second, heading) =
    each(("right", "left", vec2(-1, 0)), ("up", "down", vec2(0, 1)), ("a", "d", vec2(1, 0)))
  var view = page_in_hunt()
  view.skip(until_landing)
  for key in [first, second] { view.tab.key_down(key) }
  view.tab.press("c")
  view.tab.key_up(first)
  view.repeat_key(second, 5s)
  expect is_low(view)

  view.tab.key_up(second)
  view.tab.key_down(second)
  expect_run(edit view, heading)
  expect not is_low(view)
}

test "pressing the opposite of a held key gets the fox up, and the two cancel" {
  set_time_limit(5m)
  var view = page_in_hunt()
  view.skip(until_landing)
  view.tab.key_down("right")
  view.tab.press("c")
  view.skip(1s)
  expect is_low(view)

  view.tab.key_down("left")
  expect_stand(edit view)
  expect not is_low(view)
  view.tab.key_up("left")
  expect_run(edit view, vec2(1, 0))
}

// Right goes down for a hunt's last second, and is still repeating two seconds after it.
fn holding_right_at_panel() -> Viewing {
  var view = page_in_hunt()
  view.skip(119s)
  view.tab.key_down("right")
  steer_twin(edit view, vec2(1, 0))
  view.repeat_key("right", 3s)
  view.twin.obey(:steer(vec2(0, 0), false))
  view
}

test "a key that's held from one hunt into the next doesn't steer until it's pressed afresh" {
  set_time_limit(10m)
  var view = holding_right_at_panel()
  view.tab.click("Hunt again")
  view.twin.obey(:start_hunt)
  view.repeat_key("right", 6s)
  expect clock(view) == ["1:54"]
  expect_stand(edit view)

  view.tab.press("c")
  view.repeat_key("right", 2s)
  expect is_low(view)
  view.tab.key_up("right")
  view.tab.key_down("right")
  expect_run(edit view, vec2(1, 0))
}

test "nor does it keep the fox from going back to its own hunting" {
  set_time_limit(10m)
  var view = holding_right_at_panel()
  view.tab.click("Back to watching")
  view.repeat_key("right", 5s)
  expect_stand(edit view)
  expect not shows_hint(view)
  view.repeat_key("right", 5s)
  expect shows_hint(view)
}

test "after a fresh press, the keys that steer are those that are down, whatever the panel heard" {
  set_time_limit(10m)
  var view = page_in_hunt()
  view.skip(until_landing)
  for key in ["right", "up"] { view.tab.key_down(key) }
  view.tab.press("c")
  view.skip(113s)
  view.tab.key_up("up")
  view.tab.key_down("down")
  expect_stand(edit view)

  // Pressing H stops any other key from repeating.
  view.press("h", :start_hunt)
  view.skip(7s)
  expect_stand(edit view)
  view.tab.key_down("left")
  expect_run(edit view, vec2(0, 1))
}

test "a key that's let go behind the help stops the fox, which later goes back to its own hunting" {
  set_time_limit(5m)
  var view = Viewing()
  view.tab.key_down("right")
  steer_twin(edit view, vec2(1, 0))
  view.repeat_key("right", 20s)
  view.tab.click("Help")
  view.twin.obey(:steer(vec2(0, 0), false))
  view.skip(1s)
  view.tab.key_up("right")
  view.tab.click("Back to the meadow")
  view.pass(10s)
  expect view.twin.field.fox.speed < 0.01 and view.shows_fox() and not shows_hint(view)
  view.skip(2s)
  expect shows_hint(view)
}

test "opening the help, or leaving the window, makes the page forget a held key until it repeats" {
  set_time_limit(5m)
  var view = page_in_hunt()
  view.skip(until_landing)
  view.tab.key_down("down")
  expect_run(edit view, vec2(0, 1))
  if each("help", "window") == "help" {
    view.tab.click("Help")
    view.tab.click("Back to the meadow")
  } else {
    view.tab.hide()
    view.tab.show()
  }

  view.twin.obey(:steer(vec2(0, 0), false))
  view.skip(1s)
  expect_stand(edit view)
  view.tab.key_repeat("down")
  expect_run(edit view, vec2(0, 1))
}
