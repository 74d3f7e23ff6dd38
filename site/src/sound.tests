import test_tabs
import ./testing/viewing { Viewing }

with test_tabs

test "sound begins off, and plays the calls without a fault once it's on" {
  set_time_limit(5m)
  var view = Viewing()
  view.skip(10s)
  view.tab.click("Turn sound on")
  view.skip(5s)
  expect not whistles.heard(view.twin.field.calls, 0, view.twin.camera.view()).is_empty()
  expect view.tab.is_visible("Turn sound off")
  view.tab.press("m")
  expect view.tab.is_visible("Turn sound on")
}

test "holding M turns the sound on and leaves it on" {
  set_time_limit(5m)
  var view = Viewing()
  view.skip(1s)
  view.tab.key_down("m")
  view.tab.key_repeat("m")
  expect view.tab.is_visible("Turn sound off")
}
