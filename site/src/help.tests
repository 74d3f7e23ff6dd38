import test_tabs { role }
import ./testing/reading { expect_fit, shows_top_of_help }
import ./testing/viewing { Viewing }

with test_tabs

test "the help opens from the keyboard, and everything fits a phone" {
  set_time_limit(5m)
  var view = Viewing()
  view.tab.resize(360, 640)
  view.skip(1s)
  expect_fit(view, ".glass", 360, 640)
  view.tab.press_in("Help", "space")
  expect view.tab.has_text(role(:dialog), "You are the fox.")
  view.tab.click("Back to the meadow")
  expect not view.tab.is_visible(role(:dialog))
}

test "in a short window, the help opens at its beginning" {
  set_time_limit(5m)
  var view = Viewing()
  view.skip(1s)
  view.tab.click("Help")
  expect shows_top_of_help(view)
}
