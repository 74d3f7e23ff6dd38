// The part of the meadow that the window shows. It never looks past the meadow's edge.
import shading { Camera2d, Vec2, clamp, exp, sqrt, vec2 }
import ./rules/spot { meadow_meters }

// `span` is the side of a square with the same area as the view, in meters.
pub type Camera { center: Vec2, span: F32 = 50, wanted_span: F32 = 50, pub aspect: F32 = 1.6 }

const closest_span: F32 = 16

pub fn Camera.new(center: Vec2) -> Camera { Camera { center } }

pub fn Camera.view(self) -> Camera2d {
  size = vec2(sqrt(@aspect), 1 / sqrt(@aspect)) * min(@span, @widest_span())
  Camera2d { top_left: (@center - size / 2).min(meadow_meters - size).max(Vec2.zero()), size }
}

fn Camera.widest_span(self) -> F32 {
  min(meadow_meters.x / sqrt(@aspect), meadow_meters.y * sqrt(@aspect))
}

// The place under a point of the window, which runs from (0, 0) to (1, 1).
pub fn Camera.place_under(self, point: Vec2) -> Vec2 { @view().top_left + point * @view().size }

// The reverse: the point of the window that a place is at. Shaders call this too, so it takes a
// view.
pub fn point_of(place: Vec2, view: Camera2d) -> Vec2 { (place - view.top_left) / view.size }

// A factor above 1 makes things larger.
pub fn Camera.zoom(edit self, factor: F32) {
  @wanted_span = clamp(@wanted_span / factor, closest_span, max(closest_span, @widest_span()))
}

pub fn Camera.follow(edit self, subject: Vec2, seconds: F32) {
  @center = @center.mix(subject, 1 - exp(-1.5 * seconds))
  @span += (@wanted_span - @span) * (1 - exp(-7 * seconds))
}

test "the view keeps the window's shape, and stays inside the meadow" {
  var camera = Camera(each(vec2(0, 0), vec2(120, 80), vec2(240, 160)))
  camera.aspect = each(F32(0.4), F32(1), F32(3))
  camera.zoom(each(F32(0.001), F32(1), F32(1000)))
  camera.follow(camera.center, 10)
  view = camera.view()
  expect (view.size.x / view.size.y - camera.aspect).abs() < 0.001
  expect view.top_left.x >= 0 and view.top_left.y >= 0
  expect camera.place_under(vec2(1, 1)).x < 240.01 and camera.place_under(vec2(1, 1)).y < 160.01
}
