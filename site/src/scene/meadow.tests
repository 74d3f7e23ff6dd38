import test_tabs
import ../testing/viewing { Viewing }

fn hues_differ(a: Rgb, b: Rgb) -> F32 {
  difference = a / (a.r + a.g + a.b) - b / (b.r + b.g + b.b)
  difference.r.abs() + difference.g.abs() + difference.b.abs()
}

test "the same plants grow in a place wherever the view is" {
  places = [vec2(20, 30), vec2(27.6, 24.2)].map(top_left => {
    sow(Camera2d { top_left, size: vec2(20, 20) })
      .items()
      .filter(plant => (plant.at - vec2(34, 37)).length() < 4)
  })

  expect places[0].size > 100 and places[0] == places[1]
}

// The larger flowers that lie in the clear patch of some call.
fn uncovered_flowers(view: Viewing) -> List<Plant> {
  now = view.twin.field.time()
  open = view.twin.field.calls.filter(call => 1 < now - call.time < 2.2)
  sow(view.twin.camera.view()).items().filter(plant => {
    plant.kind == :flower
      and plant.radius > 0.18
      and view.shows(plant.at)
      and open.any(call => 2.4 < (call.at - plant.at).length() < 3.4)
      and view.is_bare(plant.at)
      and view.is_open(plant.at)
  })
}

test "the calls uncover flowers" with test_tabs {
  set_time_limit(5m)
  var view = Viewing()
  flowers = view.pass_until(later => {
    found = uncovered_flowers(later)
    if found.size >= 5 { found } else { none }
  })

  seen = flowers.count(plant => {
    hues_differ(view.color_at(plant.at + vec2(0, plant.radius * 0.45)), plant.color.to_srgb())
        < 0.25
      and not viewing.is_grass(view.color_at(plant.at))
  })

  expect seen > flowers.size / 2
}
