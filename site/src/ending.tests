// The panel that opens when time's up, under a viewer who is still playing.
import test_tabs { BrowserTab, becomes_true, css, wait }
import ./testing/viewing { Viewing }

with test_tabs

// A phone's window, with a hunt that has just begun.
fn hunting() -> BrowserTab {
  tab = Viewing(has_touch: true).tab
  tab.resize(360, 640)
  tab.press("h")
  tab
}

fn is_open(tab: BrowserTab) -> Bool { tab.count(css(".ending")) == 1 }

fn clock(tab: BrowserTab) -> List<Text> { tab.texts(css("[role=timer]")) }

// Call this just as a hunt begins. It returns just as the panel opens.
fn run_out(tab: BrowserTab) {
  wait(119s)
  expect not is_open(tab) and becomes_true(2s, () => is_open(tab))
}

// Taps a pixel of the window, whatever is there.
fn tap_at(tab: BrowserTab, x: F64, y: F64) {
  target = css(if is_open(tab) { ".ending" } else { "canvas" })
  box = tab.bounding_box(target)
  tab.finger_down(target, x - box.x, y - box.y)
  tab.finger_up()
}

type Pointer = mouse | finger

// Presses on a button, even one that's unavailable.
fn Pointer.press(self, tab: BrowserTab, label: Str) {
  (panel, button) = (tab.bounding_box(css(".ending")), tab.bounding_box(label))
  (x, y) = (button.x - panel.x + 20.0, button.y - panel.y + 10.0)
  if self == :finger { return tab.finger_down(css(".ending"), x, y) }
  tab.point_at(css(".ending"), x, y)
  tab.pointer_down()
}

fn Pointer.lift(self, tab: BrowserTab) {
  if self == :finger { tab.finger_up() } else { tab.pointer_up() }
}

fn Pointer.click(self, tab: BrowserTab, label: Str) {
  @press(tab, label)
  @lift(tab)
}

test "a viewer who's still tapping as time runs out gets to read the result" {
  set_time_limit(10m)
  tab = hunting()
  wait(118s)
  for _ in 0..=6 {
    tap_at(tab, 125.0, 400.0)
    wait(500ms)
  }

  wait(4500ms)
  expect is_open(tab) and clock(tab).is_empty()
  tap_at(tab, 125.0, 400.0)
  wait(500ms)
  expect not is_open(tab) and clock(tab) == ["2:00"]
}

test "the panel's buttons wait, but H, Escape and saving the best don't" {
  set_time_limit(10m)
  tab = hunting()
  run_out(tab)
  expect tab.stored(:local, "best") == `{"feathers":0}`
  wait(500ms)
  Pointer.mouse.click(tab, "Back to watching")
  wait(1500ms)
  expect is_open(tab)
  Pointer.mouse.click(tab, "Back to watching")
  expect not is_open(tab)

  // Nor does a click that came too soon take the keys from the panel.
  tab.press("h")
  for key in ["h", "escape"] {
    run_out(tab)
    wait(500ms)
    Pointer.mouse.click(tab, "Hunt again")
    expect is_open(tab)
    tab.press(key)
    wait(250ms)
    expect not is_open(tab) and clock(tab).is_empty() == (key == "escape")
  }
}

test "no press that begins in the panel's first second and a half does anything, then or later" {
  set_time_limit(10m)
  (held_by, held) = each((Pointer.mouse, "Hunt again"), (Pointer.finger, "Back to watching"))
  buttons = ["Hunt again", "Back to watching"]
  tab = hunting()
  run_out(tab)
  for pause in [0ms, 250ms, 500ms, 500ms, 240ms] {
    wait(pause)
    for label in buttons {
      for pointer in Pointer.all {
        pointer.click(tab, label)
        for key in ["space", "enter"] { tab.press(key) }
        expect is_open(tab) and tab.is_disabled(label)
      }
    }
  }

  held_by.press(tab, held)
  wait(20ms)
  expect buttons.all(label => tab.is_enabled(label))
  held_by.lift(tab)

  // The fox would go wild later than this if an order had reached the meadow.
  wait(10s)
  expect is_open(tab) and tab.count(css(".hint")) == 0
  wait(750ms)
  expect is_open(tab) and tab.count(css(".hint")) == 1

  if held_by == :mouse { tab.press_in(held, "space") } else { held_by.click(tab, held) }
  expect not is_open(tab)
}
