// A hunt, as it's played on the page.
import shading { vec2 }
import test_tabs { css, role }
import ./testing/reading { clock, is_low, is_panel_open, report, score_card }
import ./testing/viewing { Viewing, page_in_hunt, until_forgotten }

with test_tabs

test "H closes a quail's card and starts the clock, and Escape gives up" {
  set_time_limit(5m)
  var view = Viewing()
  view.tab.press("q")
  view.skip(1s)
  expect view.tab.count(css(".diary")) == 1 and score_card(view).is_empty()
  view.tab.press("h")
  view.skip(500ms)
  expect view.tab.count(css(".diary")) == 0 and score_card(view) == ["2:00", "0 feathers"]

  view.skip(15s)
  for key in ["f", "q", "h"] { view.tab.press(key) }
  view.skip(1s)
  expect view.tab.count(css(".diary")) == 0 and score_card(view) == ["1:44", "0 feathers"]
  expect view.tab.texts(css(".tools button"))[..2] == ["Lie low", "Give up"]

  // The help's own Escape isn't for the hunt.
  view.tab.press("?")
  expect view.tab.has_text(role(:dialog), "To surprise a bird")
  view.tab.press("escape")
  view.skip(1s)
  expect score_card(view) == ["1:43", "0 feathers"]

  view.tab.press("escape")
  view.skip(500ms)
  expect score_card(view).is_empty() and not view.tab.is_visible(role(:dialog))
  expect view.tab.is_visible("Start a hunt")
}

test "a hunt's buttons work by mouse, touch or Space, and leave the keys with the meadow" {
  set_time_limit(5m)
  way = each("mouse", "touch", "keys")
  var view = Viewing(has_touch: way == "touch")
  view.skip(1s)
  for label in ["Start a hunt", "Lie low", "Lie low", "Give up"] {
    was_low = label == "Lie low" and is_low(view)
    match way {
      "mouse" => view.tab.click(label)
      "touch" => view.tab.tap(label)
      else => view.tab.press_in(label, "space")
    }

    view.skip(1s)
    expect report(view).is_empty() and score_card(view).is_empty() == (label == "Give up")
    if label == "Lie low" { expect is_low(view) != was_low }
    if label != "Lie low" or way != "keys" { expect view.tab.is_focused(css("canvas")) }
  }
}

test "C makes the fox crouch, even with a key held, and a fresh steering key gets it up" {
  set_time_limit(5m)
  var view = page_in_hunt(after: 10s)
  view.skip(until_forgotten)
  view.pass_to_fox(500ms)
  back = view.twin.field.fox.spine[1]
  standing = view.color_at(back)
  view.press("c", :lie_low_or_get_up)
  view.pass_to_fox(1s)

  // It sinks into the fog, which is bluer than it is.
  expect is_low(view) and view.color_at(back).b > standing.b + 20

  view.tab.key_down("right")
  view.skip(500ms)
  expect not is_low(view)
  view.tab.press("c")
  view.tab.key_repeat("right")
  view.skip(500ms)
  expect is_low(view)
}

test "a line says for three seconds what came of a pounce, and the card counts the feathers" {
  set_time_limit(5m)
  var view = page_in_hunt(after: 10s)
  view.skip(until_forgotten)
  view.win_feather()
  pounce = view.twin.field.hunt?.pounces.last() else panic("It hasn't landed.")
  expect pounce.won.size == 1 and score_card(view)[1] == "1 feather"
  expect report(view) == ["{pounce.flushed} flushed, 1 feather"]
  view.skip(2500ms)
  expect report(view).size == 1
  view.skip(250ms)
  expect report(view).is_empty()

  // Every bird near by has heard that leap.
  view.tab.press("space")
  view.skip(1s)
  expect report(view)[0].ends_with(" flushed, 0 feathers") and score_card(view)[1] == "1 feather"
}

// style.css gives the clock its warning color by this class.
fn is_clock_warning(view: Viewing) -> Bool { view.tab.count(css("[role=timer].urgent")) == 1 }

test "a held pointer or key adds no time, and the clock warns of the last ten seconds" {
  set_time_limit(10m)
  var view = page_in_hunt()
  view.skip(500ms)
  view.hold(vec2(0.75, 0.5))
  view.skip(60s)
  expect clock(view) == ["1:00"]

  view.let_go()
  view.tab.key_down("left")
  view.repeat_key("left", 49s)
  expect clock(view) == ["0:11"] and not is_clock_warning(view)
  view.repeat_key("left", 1s)
  expect clock(view) == ["0:10"] and is_clock_warning(view)
  view.repeat_key("left", 9s)
  expect clock(view) == ["0:01"] and not is_panel_open(view)
  view.skip(1s)
  expect is_panel_open(view)

  view.tab.press("h")
  view.skip(500ms)
  expect clock(view) == ["2:00"] and not is_clock_warning(view)
}
