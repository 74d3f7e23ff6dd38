// Helpers for tests that read the page's words, or measure the room that they take.
import test_tabs { css }
import ./viewing { Viewing }

pub fn tally(view: Viewing) -> List<Text> { view.tab.texts(css(".tally p")) }

// The hint shows while the fox is wild.
pub fn shows_hint(view: Viewing) -> Bool {
  view.tab.is_visible("Drag to lead the fox and roll the fog. Tap to pounce.")
}

pub fn clock(view: Viewing) -> List<Text> { view.tab.texts(css("[role=timer]")) }

// A hunt's clock, and then its feathers.
pub fn score_card(view: Viewing) -> List<Text> { view.tab.texts(css(".score p")) }

// The line that says what came of a pounce.
pub fn report(view: Viewing) -> List<Text> { view.tab.texts(css(".report")) }

pub fn is_low(view: Viewing) -> Bool { view.tab.attribute("Lie low", "aria-pressed") == "true" }

// The lines of the panel that ends a hunt.
pub fn panel(view: Viewing) -> List<Text> { view.tab.texts(css(".ending p")) }

pub fn is_panel_open(view: Viewing) -> Bool { view.tab.count(css(".ending")) == 1 }

pub fn saved_best(view: Viewing) -> Text? { view.tab.stored(:local, "best") }

// In a window of this size, all that a selector finds is on the screen, and none covers another.
pub fn expect_fit(view: Viewing, selector: Str, width: Int, height: Int) {
  view.tab.resize(width, height)
  boxes = view.tab.bounding_boxes(css(selector)).filter(box => box.width > 0.0)
  expect not boxes.is_empty()
  for k, box in boxes {
    expect box.x >= 0.0 and box.x + box.width <= F64(width)
    expect box.y >= 0.0 and box.y + box.height <= F64(height)
    expect not boxes[..k].any(other => other.overlaps(box))
  }
}

pub fn expect_fit_on_phones(view: Viewing, selector: Str) {
  for (width, height) in [(320, 568), (390, 844), (568, 320), (577, 360), (844, 390)] {
    expect_fit(view, selector, width, height)
  }
}

pub fn shows_top_of_help(view: Viewing) -> Bool {
  view.tab.bounding_box(css("dialog h2")).y >= view.tab.bounding_box(css("dialog")).y
}
