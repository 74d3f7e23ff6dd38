// The panel that opens when time's up, and the best that it saves.
import test_tabs { becomes_true, css, wait }
import ./testing/reading {
  clock, expect_fit_on_phones, is_panel_open, panel, report, saved_best, score_card, shows_hint,
}
import ./testing/viewing { Viewing, page_in_hunt, page_with_best, until_forgotten }

with test_tabs

// Call this just as a hunt begins. It returns just as the panel opens.
fn run_out(view: Viewing) {
  wait(119s)
  expect not is_panel_open(view) and becomes_true(2s, () => is_panel_open(view))
}

// Taps a pixel of the window, whatever is there.
fn tap_at(view: Viewing, x: F64, y: F64) {
  target = css(if is_panel_open(view) { ".ending" } else { "canvas" })
  box = view.tab.bounding_box(target)
  view.tab.finger_down(target, x - box.x, y - box.y)
  view.tab.finger_up()
}

type Pointer = mouse | finger

// Presses on a button, even one that's unavailable.
fn Pointer.press(self, view: Viewing, label: Str) {
  (panel, button) = (view.tab.bounding_box(css(".ending")), view.tab.bounding_box(label))
  (x, y) = (button.x - panel.x + 20.0, button.y - panel.y + 10.0)
  if self == :finger { return view.tab.finger_down(css(".ending"), x, y) }
  view.tab.point_at(css(".ending"), x, y)
  view.tab.pointer_down()
}

fn Pointer.lift(self, view: Viewing) {
  if self == :finger { view.tab.finger_up() } else { view.tab.pointer_up() }
}

fn Pointer.click(self, view: Viewing, label: Str) {
  @press(view, label)
  @lift(view)
}

test "a viewer who's still tapping as time runs out gets to read the result" {
  set_time_limit(10m)
  view = page_in_hunt(has_touch: true)
  view.tab.resize(360, 640)
  wait(118s)
  for _ in 0..=6 {
    tap_at(view, 125.0, 400.0)
    wait(500ms)
  }

  wait(4500ms)
  expect is_panel_open(view) and clock(view).is_empty()
  tap_at(view, 125.0, 400.0)
  wait(500ms)
  expect not is_panel_open(view) and clock(view) == ["2:00"]
}

test "the panel's buttons wait, but H, Escape and saving the best don't" {
  set_time_limit(10m)
  view = page_in_hunt(has_touch: true)
  view.tab.resize(360, 640)
  run_out(view)
  expect saved_best(view) == `{"feathers":0}`
  wait(500ms)
  Pointer.mouse.click(view, "Back to watching")
  wait(1500ms)
  expect is_panel_open(view)
  Pointer.mouse.click(view, "Back to watching")
  expect not is_panel_open(view)

  // Nor does a click that came too soon take the keys from the panel.
  view.tab.press("h")
  for key in ["h", "escape"] {
    run_out(view)
    wait(500ms)
    Pointer.mouse.click(view, "Hunt again")
    expect is_panel_open(view)
    view.tab.press(key)
    wait(250ms)
    expect not is_panel_open(view) and clock(view).is_empty() == (key == "escape")
  }
}

test "no press that begins in the panel's first second and a half does anything, then or later" {
  set_time_limit(10m)
  (held_by, held) = each((Pointer.mouse, "Hunt again"), (Pointer.finger, "Back to watching"))
  buttons = ["Hunt again", "Back to watching"]
  view = page_in_hunt(has_touch: true)
  view.tab.resize(360, 640)
  run_out(view)
  for pause in [0ms, 250ms, 500ms, 500ms, 240ms] {
    wait(pause)
    for label in buttons {
      for pointer in Pointer.all {
        pointer.click(view, label)
        for key in ["space", "enter"] { view.tab.press(key) }
        expect is_panel_open(view) and view.tab.is_disabled(label)
      }
    }
  }

  held_by.press(view, held)
  wait(20ms)
  expect buttons.all(label => view.tab.is_enabled(label))
  held_by.lift(view)

  // The fox would go wild later than this if an order had reached the meadow.
  wait(10s)
  expect is_panel_open(view) and not shows_hint(view)
  wait(750ms)
  expect is_panel_open(view) and shows_hint(view)

  if held_by == :mouse { view.tab.press_in(held, "space") } else { held_by.click(view, held) }
  expect not is_panel_open(view)
}

test "after two minutes a panel gives the result, whatever the viewer is doing just then" {
  set_time_limit(10m)
  var view = page_with_best(`{"feathers":3}`)
  view.tab.press("h")
  wait(119500ms)
  expect score_card(view) == ["0:01", "0 feathers"] and panel(view).is_empty()
  view.tab.key_down("left")
  view.tab.finger_down(css("canvas"), 30.0, 100.0)
  wait(1s)
  view.tab.finger_up()
  view.tab.key_up("left")
  view.tab.press("space")
  expect panel(view) == ["0 feathers", "That doesn't beat your best.", "Best so far: 3 feathers"]
  expect_fit_on_phones(view, ".ending")
  expect_fit_on_phones(view, ".ending button")

  view.tab.tap("Back to watching")
  wait(10s)
  expect panel(view).is_empty() and not shows_hint(view)
  wait(2500ms)
  expect shows_hint(view) and view.tab.is_focused(css("canvas"))

  // The finger that was down has been forgotten, so the next is a tap and not a pinch.
  view.tab.tap("Start a hunt")
  view.tab.finger_down(css("canvas"), 430.0, 200.0, finger: 2)
  view.tab.finger_up(finger: 2)
  wait(1500ms)
  expect report(view).size == 1
}

test "a new best is remembered, and a hunt that's given up counts for nothing" {
  set_time_limit(10m)
  var view = page_in_hunt(after: 10s)
  view.skip(until_forgotten)
  view.tab.store(:local, "best", `{"feathers":0}`)
  view.win_feather()
  view.press("escape", :give_up)
  view.skip(1s)
  expect panel(view).is_empty() and saved_best(view) == `{"feathers":0}`

  view.press("h", :start_hunt)
  view.skip(until_forgotten)
  expect score_card(view) == ["1:44", "0 feathers"]
  view.win_feather()
  expect view.twin.status().score?.feathers == 1

  // The panel takes the place of the help.
  view.tab.resize(320, 320)
  view.tab.press("?")
  wait(104s)
  expect panel(view) == ["1 feather", "A new best! It beats 0.", "Best so far: 1 feather"]
  view.tab.press("h")
  wait(1s)
  expect view.tab.count(css("dialog")) == 0 and score_card(view)[1] == "0 feathers"

  view.tab.reload()
  wait(1s)
  view.tab.press("h")
  wait(121s)
  expect panel(view) == ["0 feathers", "That doesn't beat your best.", "Best so far: 1 feather"]
}

test "hunts work when the saved best is damaged, and nothing more can be saved" {
  set_time_limit(10m)
  var view = page_with_best(`{"feathers":-`)
  view.tab.set_storage_full(true)
  view.tab.tap("Start a hunt")
  wait(121s)
  unsaved = "Best so far: 0 feathers, which this browser couldn't save"
  expect panel(view) == ["0 feathers", "There was no best to beat, so this hunt sets it.", unsaved]
  expect_fit_on_phones(view, ".ending")

  // The best is still known for the rest of this visit.
  view.tab.resize(320, 320)
  view.tab.press_in("Hunt again", "space")
  wait(121s)
  expect panel(view)[..2] == ["0 feathers", "That equals your best, but doesn't beat it."]
  view.tab.press("escape")
  expect panel(view).is_empty()
}
