// The page while the viewer is away, and the browser takes its GPU.
import test_tabs { css, wait }
import ./viewing { Viewing }

with test_tabs

fn clock(view: Viewing) -> List<Text> { view.tab.texts(css("[role=timer]")) }

test "a hunt carries on when the GPU has been lost and found in a hidden tab" {
  set_time_limit(5m)
  (losses, away) = each((1, 3s), (1, 10m), (2, 3s))
  var view = Viewing()
  view.press("h", :start_hunt)
  view.skip(4500ms)
  expect clock(view) == ["1:56"]

  view.tab.hide()
  for _ in 0..losses {
    view.tab.lose_gpu(missing_for: 0s)
    wait(away)
  }

  view.tab.show()
  view.pass(10s)
  expect clock(view) == ["1:46"] and view.shows_fox()
  view.tab.press("escape")
  view.skip(500ms)
  expect clock(view).is_empty() and view.tab.is_visible("Start a hunt")
}

test "so does the search, and the card is still the same bird's" {
  set_time_limit(5m)
  var view = Viewing()
  view.skip(20s)
  view.press("q", :follow_quail)
  view.skip(1s)
  name = view.tab.texts(css(".diary h2"))

  view.tab.hide()
  view.tab.lose_gpu()
  wait(1m)
  view.tab.show()
  view.pass_to_fox(5s)
  status = view.twin.status()
  page = status.diary else panic("It has a diary.")
  expect name == [page.name] and view.shows_fox()
  expect view.tab.texts(css(".diary hgroup")) == ["{page.name} {page.doing} · {page.count}"]
  expect view.tab.texts(css(".tally p")) == ["{status.together} of 240 families together"]
}
