import shading { vec2 }
import test_tabs { open_tab }
import ./viewing { Viewing, is_brown, is_grass }

with test_tabs

test "a browser with no GPU is told why there's no picture" {
  expect open_tab("/").is_visible("This page needs WebGPU.")
}

test "flushed birds fly over a green meadow" {
  var view = Viewing()
  view.pass(1500ms)
  flying =
    view.twin.field.figures.filter(bird => bird.before.lift > 0.5 and view.shows(bird.before.at))
  expect flying.size > 20
  expect flying.count(bird => is_brown(view.color_at(bird.before.at))) > flying.size * 3 / 4
  expect List.filled_by(20, k => view.color_at(vec2(100 + F32(k) * 2, 80))).count(is_grass) > 12
}
