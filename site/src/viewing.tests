// Helpers for tests that look at the picture. Beside the page runs a twin of its world, which says
// where each thing ought to be drawn.
import shading { Rgb, Vec2, vec2 }
import test_tabs { BrowserTab, css, open_blank_tab, wait }
import ./field/field
import ./world { World }

pub const window_size: Vec2 = vec2(800, 500)

pub type Viewing { pub tab: BrowserTab, pub twin: World }

pub fn Viewing.new() -> Viewing {
  tab = open_blank_tab()
  tab.add_gpu()
  tab.resize(800, 500)
  tab.set_frame_rate(4)
  tab.visit("/")
  Viewing { tab, twin: World() }
}

// Lets time pass, and only draws the end of it, since the tests' GPU is slow.
pub fn Viewing.pass(edit self, time: Duration) {
  @tab.set_gpu_drawing(false)
  wait(time)
  @tab.set_gpu_drawing(true)
  wait(0ms)
  for _ in 0..time.ms() * field.steps_per_second / 1000 { @twin.step() }
}

// Where a place in the meadow is in the window, in pixels.
pub fn Viewing.pixel_of(self, place: Vec2) -> Vec2 {
  view = @twin.camera.view()
  (place - view.top_left) / view.size * window_size
}

// Whether a place is in the window, with this many meters to spare.
pub fn Viewing.shows(self, place: Vec2, spare: F32 = 2) -> Bool {
  (low, high) = (@pixel_of(place - spare), @pixel_of(place + spare))
  low.x > 0 and low.y > 0 and high.x < window_size.x and high.y < window_size.y
}

// The color that's drawn at a place in the meadow. Its channels are sRGB, from 0 to 255.
pub fn Viewing.color_at(self, place: Vec2) -> Rgb {
  pixel = @pixel_of(place)
  color = @tab.color_at(css("canvas"), F64(pixel.x.floor()), F64(pixel.y.floor()))
  shading.rgb(F32(color.r), F32(color.g), F32(color.b))
}

pub fn is_grass(color: Rgb) -> Bool { color.g > color.r + 8 and color.g > color.b + 15 }

pub fn is_brown(color: Rgb) -> Bool { color.r > color.g + 12 and color.g > color.b + 12 }
