// The light, which goes from dawn through a pale day to dusk and moonlight, and the families'
// colors.
import math { tau }
import shading { Camera2d, Rgb, Vec2, black, direction, floor, fract, rgb, smoothstep, srgb }
import ../camera

// `sun` lights the ground. The fog is `shade` in its hollows, `haze` on its slopes, and `crest`
// where it catches the sun.
pub data Sky { sun: Rgb, shade: Rgb, haze: Rgb, crest: Rgb }
pub Sky is vector

const day_seconds: F32 = 320

const hours: [Sky; 4] = [
  Sky {
    sun: rgb(1.35, 1.2, 1),
    shade: srgb(0x35466b),
    haze: srgb(0x8394ba),
    crest: srgb(0xf2d5c6),
  },
  Sky {
    sun: rgb(1.3, 1.35, 1.2),
    shade: srgb(0x214660),
    haze: srgb(0x6392b0),
    crest: srgb(0xf5e9cf),
  },
  Sky {
    sun: rgb(1.5, 1, 0.75),
    shade: srgb(0x322c58),
    haze: srgb(0x80699c),
    crest: srgb(0xf2ab8a),
  },
  Sky {
    sun: rgb(0.5, 0.7, 1.05),
    shade: srgb(0x0c132b),
    haze: srgb(0x2a3b66),
    crest: srgb(0x7f9cc4),
  },
]

// What every shader needs to know of one frame. `pixel` is the width of one, in meters.
pub data Light { time: F32, view: Camera2d, pixel: F32, sky: Sky, sunward: Vec2 }

pub fn Light.new(time: F32, view: Camera2d, pixel: F32) -> Light {
  hour = fract(time / day_seconds) * 4
  index = floor(hour).to_int_clamped(0, 3)
  (now, next) = (hours[index], hours[(index + 1) % 4])
  sky = now + (next - now) * smoothstep(0.3, 1, fract(hour))
  Light { time, view, pixel, sky, sunward: direction(-0.6 - hour / 4 * tau) }
}

// From 0 at the usual zoom to 1 when the whole meadow is in view, and fine detail would be clutter.
pub fn Light.remoteness(self) -> F32 { smoothstep(55, 170, (@view.size.x * @view.size.y).sqrt()) }

// Where a place in the meadow is in the picture, from (0, 0) to (1, 1).
pub fn Light.uv_of(self, at: Vec2) -> Vec2 { camera.point_of(at, @view) }

// Whether a place is in the picture, or within `margin` meters of it.
pub fn Light.shows(self, at: Vec2, margin: F32) -> Bool {
  outside = (at - @view.top_left - @view.size / 2).abs() - @view.size / 2
  outside.x < margin and outside.y < margin
}

// A color as CSS's oklch takes it, with its hue in degrees. It stays in three numbers, since a
// style can't be given text, and a `colors.Color` would round it.
pub data Oklch { lightness: F64, chroma: F64, hue: Int }

// All families are equally bright. Turning by the golden angle keeps neighbors unlike each other.
pub fn family_oklch(family: Size) -> Oklch {
  Oklch { lightness: 0.76, chroma: 0.17, hue: family * 1375 / 10 % 360 }
}

// The same color, for a shader.
pub fn family_color(family: Size) -> Rgb {
  color = family_oklch(family)
  lightness = F32(color.lightness)
  tint = direction(F32(color.hue) / 360 * tau) * F32(color.chroma)
  long = (lightness + 0.3963 * tint.x + 0.2158 * tint.y).powi(3)
  medium = (lightness - 0.1056 * tint.x - 0.0639 * tint.y).powi(3)
  short = (lightness - 0.0895 * tint.x - 1.2915 * tint.y).powi(3)
  rgb(
    4.0767 * long - 3.3077 * medium + 0.231 * short,
    -1.2684 * long + 2.6098 * medium - 0.3413 * short,
    -0.0042 * long - 0.7034 * medium + 1.7076 * short,
  ).max(black)
}

test "night is darker than dawn, and the next dawn is like the first" {
  view = Camera2d { top_left: Vec2.zero(), size: Vec2.zero() }
  (dawn, night) = (Light(0, view, 1).sky, Light(250, view, 1).sky)
  expect 0 < night.haze.g < dawn.haze.g / 2
  expect (Light(319.9, view, 1).sky.haze.g - dawn.haze.g).abs() < 0.001
}

test "the first family is pink, and the second is green" {
  (first, second) = (family_color(0), family_color(1))
  expect first.r > first.b > first.g and second.g > second.r > second.b
}
