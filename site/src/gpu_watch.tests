// The page when the browser has no GPU or takes it away, and while the tab is hidden.
import random
import shading { vec2 }
import test_tabs { BrowserTab, becomes_true, css, open_tab, wait }
import ./testing/reading { clock, is_panel_open, panel, tally }
import ./testing/viewing { Viewing, is_fur, page_in_hunt, page_with_best }

with test_tabs

test "a browser with no GPU is told why there's no picture" {
  expect open_tab("/").is_visible("This page needs WebGPU.")
}

test "the world carries on from where it was after the GPU is lost" {
  set_time_limit(5m)
  var view = Viewing()
  view.hold(vec2(0.25, 0.25))
  view.pass(3s)
  view.let_go()
  view.pass(7s)
  view.tab.lose_gpu(missing_for: 1s)
  wait(3s)
  view.pass(250ms)
  expect view.twin.field.fox.facing.x < 0 and view.shows_fox()
}

test "a hunt carries on when the GPU has been lost and found in a hidden tab" {
  set_time_limit(5m)
  (times, away) = each((1, 3s), (1, 10m), (2, 3s))
  var view = page_in_hunt()
  view.skip(4500ms)
  expect clock(view) == ["1:56"]

  view.tab.hide()
  for _ in 0..times {
    view.tab.lose_gpu(missing_for: 0s)
    wait(away)
  }

  view.tab.show()
  view.pass(10s)
  expect clock(view) == ["1:46"] and view.shows_fox()
  view.tab.press("escape")
  view.skip(500ms)
  expect clock(view).is_empty() and view.tab.is_visible("Start a hunt")
}

test "so does the search, and the card is still the same bird's" {
  set_time_limit(5m)
  var view = Viewing()
  view.skip(20s)
  view.press("q", :follow_quail)
  view.skip(1s)
  name = view.tab.texts(css(".diary h2"))

  view.tab.hide()
  view.tab.lose_gpu()
  wait(1m)
  view.tab.show()
  view.pass_to_fox(5s)
  status = view.twin.status()
  page = status.diary else panic("It has a diary.")
  expect name == [page.name] and view.shows_fox()
  expect view.tab.texts(css(".diary hgroup")) == ["{page.name} {page.doing} · {page.count}"]
  expect tally(view) == ["{status.together} of 240 families together"]
}

test "the panel outlasts a lost GPU, and so does the highest best that isn't damaged" {
  set_time_limit(10m)
  view = page_with_best(`{"feathers":1920}`)
  view.tab.press("h")
  wait(121s)
  words: List<Text> = ["0 feathers", "That doesn't beat your best.", "Best so far: 1,920 feathers"]
  expect panel(view) == words

  view.tab.lose_gpu(missing_for: 5s)
  wait(12s)
  expect panel(view) == words
  view.tab.click("Hunt again")
  wait(500ms)
  expect not is_panel_open(view) and clock(view) == ["2:00"]
}

// The hunt's clock, which isn't shown while the browser has no GPU to give.
fn seconds_left(view: Viewing) -> Int? {
  (minutes, seconds) = (try clock(view).first()).cut(':')
  (try minutes.to_int()) * 60 + (try seconds?.to_int())
}

// Hides the tab, shows it, takes its GPU and waits, in any order. It ends with the tab shown, and
// returns the longest that the meadow can have run. A frame can make up for a quarter of a second.
fn go_away(tab: BrowserTab, edit dice: random.Rng) -> Duration {
  var is_hidden = false, watched = 260ms
  for _ in 0..6 {
    if dice.below(2) == 0 {
      if is_hidden { tab.show() } else { tab.hide() }
      is_hidden = not is_hidden
      watched += 260ms
    }

    if dice.below(2) == 0 { tab.lose_gpu(missing_for: [0s, 1s, 5s][dice.below(3)]) }
    time = if is_hidden { [0s, 1s, 3s, 10m][dice.below(4)] } else { 250ms * dice.below(3) }
    wait(time)
    if not is_hidden { watched += time }
  }

  if is_hidden { tab.show() }
  watched
}

test "however the tab and its GPU come and go, the hunt carries on from where it was" {
  set_time_limit(5m)
  var view = page_in_hunt(), dice = random.new(each(0..2))
  view.tab.resize(320, 320)
  wait(1s)
  for _ in 0..12 {
    before = seconds_left(view) else panic("A hunt is on.")
    watched = go_away(view.tab, edit dice)
    expect becomes_true(10s, () => seconds_left(view) is not none)
    back = seconds_left(view) else panic("It has just shown.")
    expect 0 <= before - back <= watched.ms().ceil_div(1000)
    expect becomes_true(10s, () => seconds_left(view) == back - 1)
  }

  // The fox has stood in the middle of the window all along.
  view.pass(1s)
  color = view.tab.color_at(css("canvas"), 158.0, 160.0)
  expect is_fur(shading.rgb(F32(color.r), F32(color.g), F32(color.b)))
}
