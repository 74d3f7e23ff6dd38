import test_tabs { BrowserTab, TestColor, css, open_blank_tab, open_tab, wait }

with test_tabs

test "a browser with no GPU is told why there's no picture" {
  expect open_tab("/").is_visible("This page needs WebGPU.")
}

test "the meadow is green" {
  tab = open_blank_tab()
  tab.add_gpu()
  tab.resize(320, 200)
  tab.visit("/")
  wait(50ms)
  colors = List.filled_by(20, k => tab.color_at(css("canvas"), F64(k) * 16.0, 100.0))
  expect colors.count(color => color.g > color.r and color.g > color.b) > 12
}
