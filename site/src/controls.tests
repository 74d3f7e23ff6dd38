// These give the page real events and its twin the Inputs that they stand for, and compare the two.
import shading { vec2 }
import test_tabs { css }
import ./testing/reading { report, shows_hint }
import ./testing/viewing { Viewing, is_fog, is_fur, page_in_hunt, until_landing, window_size }

with test_tabs

// Left alone, the fox would go wherever the birds called. Letting go of a key makes it stand.
fn with_fox_waiting() -> Viewing {
  var view = Viewing()
  view.skip(250ms)
  view.tab.key_down("right")
  view.tab.key_up("right")
  view.twin.obey(:steer(vec2(1, 0), false))
  view.twin.obey(:steer(vec2(0, 0), false))
  view.skip(until_landing)
  view
}

test "holding leads the fox, and a quick click makes it pounce" {
  set_time_limit(5m)
  var view = with_fox_waiting()
  start = view.twin.field.fox.at()
  view.hold(vec2(0.25, 0.25))
  view.pass_to_fox(2s)
  expect view.twin.field.fox.at().x < start.x - 8 and view.shows_fox()

  view.let_go()
  view.tap(view.twin.field.fox.at() + vec2(0, 12))
  _ = view.pass_until(seen => if seen.twin.field.fox.lift() > 0 { true } else { none })
  expect view.shows_fox()
}

test "a press of a quarter of a second is a tap, and one of half a second isn't" {
  set_time_limit(5m)
  var view = page_in_hunt()
  view.skip(500ms)
  for (time, is_tap) in [(500ms, false), (250ms, true)] {
    view.hold(vec2(450, 250) / window_size)
    view.skip(time)
    view.let_go()
    view.skip(2s)
    expect report(view).size == if is_tap { 1 } else { 0 }
  }
}

test "a click of the right button does nothing to the fox" {
  set_time_limit(5m)
  var view = Viewing()
  view.skip(1s)
  view.tab.right_click(css("canvas"))
  view.skip(1s)
  expect shows_hint(view)

  // The same click of the left button is a pounce.
  view.press("h", :start_hunt)
  view.skip(1s)
  view.tab.right_click(css("canvas"))
  view.skip(2s)
  expect report(view).is_empty()
  view.tab.click(css("canvas"))
  view.skip(2s)
  expect report(view).size == 1
}

test "the arrow keys steer the fox until they're let go" {
  set_time_limit(5m)
  var view = with_fox_waiting()
  start = view.twin.field.fox.at()
  view.tab.key_down("down")
  view.tab.key_down("left")
  view.twin.obey(:steer(vec2(-1, 1), false))
  view.pass_to_fox(2s)
  expect view.twin.field.fox.at().y > start.y + 5 and view.shows_fox()

  view.tab.key_up("down")
  view.twin.obey(:steer(vec2(-1, 0), false))
  view.pass_to_fox(2s)
  expect view.shows_fox()
}

// Lets time pass, and then some more if anything is over the fox's tail.
fn pass_to_tail(edit view: Viewing, time: Duration) {
  view.skip(time - 500ms)
  _ = view.pass_until(
    seen => seen.twin.field.fox.spine[4..5].first_where(at => seen.is_uncovered(at))
  )
}

// The fox's tail is in the right place, and the fox ends where its nose should.
fn shows_fox_to_scale(view: Viewing) -> Bool {
  hunter = view.twin.field.fox
  beyond_nose = hunter.at() + hunter.facing * 1.6
  is_fur(view.color_at(hunter.spine[4])) and not is_fur(view.color_at(beyond_nose))
}

test "the wheel and the keys zoom" {
  set_time_limit(5m)
  var view = Viewing()
  view.tab.scroll_by(css("canvas"), 0.0, -300.0)
  view.twin.obey(:zoom(F32(gestures.wheel(PointerEvent { dy: -300.0 }, always_zooms: true).scale)))
  pass_to_tail(edit view, until_landing)
  expect view.twin.camera.view().size.x < 50 and shows_fox_to_scale(view)

  for key in ["-", "-", "-", "+", "="] {
    view.tab.press(key)
    view.twin.obey(:zoom(if key == "-" { 1 / 1.5 } else { 1.5 }))
  }

  pass_to_tail(edit view, 1s)
  expect shows_fox_to_scale(view)
}

test "a pinch zooms, and doesn't make the fox pounce" {
  set_time_limit(5m)
  var view = Viewing()
  view.skip(until_landing)
  view.tab.finger_down(css("canvas"), 350.0, 150.0)
  view.tab.finger_down(css("canvas"), 450.0, 150.0, finger: 2)
  view.tab.finger_move(css("canvas"), 550.0, 150.0, finger: 2)
  view.tab.finger_up(finger: 2)
  view.tab.finger_up()
  view.twin.obey(:call_off)
  view.twin.obey(:zoom(2))
  pass_to_tail(edit view, 2s)
  expect shows_fox_to_scale(view)
}

test "a pinch whose fingers land and lift one at a time doesn't send the fox running" {
  set_time_limit(5m)
  var view = with_fox_waiting()
  view.tab.finger_down(css("canvas"), 100.0, 150.0)
  view.twin.obey(:hold(vec2(0.125, 0.3)))
  view.skip(250ms)
  view.tab.finger_down(css("canvas"), 200.0, 150.0, finger: 2)
  view.twin.obey(:call_off)
  view.tab.finger_up(finger: 2)
  view.tab.finger_move(css("canvas"), 101.0, 150.0)
  view.skip(250ms)
  view.tab.finger_up()
  view.pass_to_fox(2s)
  expect view.twin.field.fox.speed < 0.1 and view.shows_fox()
}

// The fog's colors along a row, after the pointer has gone from `start` to the same place each
// time.
fn fog_after_drag(start: F32) -> List<shading.Rgb> {
  var view = with_fox_waiting()
  places = List.filled_by(20, k => view.twin.camera.place_under(vec2(0.25, 0.2)) + vec2(F32(k), 0))
  for k in 0..=5 {
    view.hold(vec2(shading.mix(start, 0.6, F32(k) / 5), 0.2), is_drag: k > 0)
    view.skip(100ms)
  }

  view.let_go()
  view.pass(1s)
  colors = places.map(at => view.color_at(at))

  // However it's rolled, the fog only clears for a call.
  expect places.all(
    at => is_fog(view.color_at(at)) or not view.is_quiet(at) or not view.is_open(at)
  )

  // If the page had missed the drag, its view would have gone elsewhere and changed every color.
  view.pass_to_fox(500ms)
  expect view.shows_fox()
  view.tab.close()
  colors
}

test "dragging visibly rolls the fog" {
  set_time_limit(5m)
  (held, dragged) = (fog_after_drag(0.6), fog_after_drag(0.2))
  changes = List.filled_by(20, k => (held[k].r - dragged[k].r).abs())
  expect changes.count(change => change > 20) >= 5
}
