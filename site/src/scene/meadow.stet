// The ground, and the grasses, flowers and stones on it.
import gpu
import graphics { RenderPass }
import math { tau }
import shading {
  Camera2d, Quad, Rgb, Rgba, Vec2, black, cos, direction, floor, fract, noise, random, rgb,
  saturate, sin, smoothstep, transparent, vec2,
}
import ./ink { cover, over }
import ./light { Light }

type Kind = grass | flower | stone

// `turn` is a random number from 0 to 1, which sets how the plant lies and its finer details.
data Plant { kind: Kind, at: Vec2, radius: F32, color: Rgb, turn: F32 }

// Each square meter has room for one plant of each kind, and the same ones grow there every time.
// So only those in view are made. They come a kind at a time, so that the flowers end up on top.
fn sow(view: Camera2d) -> gpu.Buffer<Plant> {
  corner = view.top_left.map(floor) - 2
  (columns, rows) = (view.size.x.to_int_clamped(0, 500) + 5, view.size.y.to_int_clamped(0, 500) + 5)
  gpu.Buffer.filled_by(columns * rows * 3, k => {
    plot = corner + vec2(F32(k % columns), F32(k / columns % rows))
    layer = k / (columns * rows)
    seed = ((plot.x + plot.y * 1000) * 3 + F32(layer)).to_int_clamped(-100_000, 1_000_000) * 4
    at = plot + vec2(random(seed), random(seed + 1)) * 1.4
    (size, turn) = (random(seed + 2), random(seed + 3))
    match layer {
      0 => stone_at(at, size, turn)
      1 => grass_at(at, size, turn)
      else => flower_at(at, size, turn)
    }
  })
}

// Most plots have no stone.
fn stone_at(at: Vec2, size: F32, turn: F32) -> Plant {
  radius = if size > 0.988 { 0.25 + turn.powi(3) * 0.6 } else { 0 }
  Plant { kind: :stone, at, radius, color: rgb(0.2, 0.22, 0.21), turn }
}

fn grass_at(at: Vec2, size: F32, turn: F32) -> Plant {
  color = turf(at).mix(rgb(0.24, 0.3, 0.07), turn * turn * 0.5) * (1.1 + size * 0.6)
  Plant { kind: :grass, at, radius: 0.55 + size * 0.6, color, turn }
}

// Flowers grow in drifts, and shrink to nothing between them.
fn flower_at(at: Vec2, size: F32, turn: F32) -> Plant {
  drift = smoothstep(0.42, 0.6, noise(at * 0.23) * 0.7 + size * 0.3)
  Plant { kind: :flower, at, radius: drift * (0.12 + size * 0.13), color: petals(at, turn), turn }
}

fn petals(at: Vec2, turn: F32) -> Rgb {
  species = fract(noise(at * 0.06 + 40) * 1.7 + turn * 0.3)
  if species < 0.3 { return rgb(0.85, 0.85, 0.76) }
  if species < 0.55 { return rgb(0.9, 0.6, 0.03) }
  if species < 0.8 { rgb(0.22, 0.24, 0.85) } else { rgb(0.8, 0.06, 0.04) }
}

// Lush hollows, with drier rises between them.
fn turf(at: Vec2) -> Rgb {
  dryness = noise(at * 0.05) * 0.6 + noise(at.rotate(vec2(0.17, 0.12))) * 0.4
  rgb(0.02, 0.1, 0.05)
    .mix(rgb(0.06, 0.165, 0.04), smoothstep(0.2, 0.55, dryness))
    .mix(rgb(0.17, 0.21, 0.045), smoothstep(0.55, 0.9, dryness))
}

pub fn draw(edit pass: RenderPass, light: Light) {
  pass.fill(pixel => {
    at = pixel.position_2d()
    grain = noise(at.rotate(vec2(1.1, 0.7))) * 0.45 + noise(at.rotate(vec2(-3, 6))) * 0.25
    turf(at) * light.sky.sun * (0.6 + grain)
  })

  pass.draw_quads(
    sow(light.view),
    :premultiplied,
    plant => Quad.square(plant.at, plant.radius * 1.2),
    (pixel, plant) => plant.paint((pixel.position_2d() - plant.at) / plant.radius, light),
  )
}

// `at` is measured from the plant's center, in its own radii.
fn Plant.paint(self, at: Vec2, light: Light) -> Rgba {
  blur = light.pixel * 1.3 / @radius
  color = @color * light.sky.sun
  sway = sin(light.time * 1.3 + @at.x * 0.35 + @at.y * 0.2 + @turn * 2) * 0.14
  match @kind {
    :grass => tussock(at - vec2(sway, sway * 0.4) * at.length_squared(), @turn, color, blur)
    :flower => blossom(at - vec2(sway, 0), @turn, color, light, blur)
    :stone => stone(at, @turn, color, light, blur)
  }
}

// Blades of uneven lengths fan out from the root, and curl as they go.
fn tussock(at: Vec2, turn: F32, color: Rgb, blur: F32) -> Rgba {
  reach = at.length()
  around = fract(at.y.atan2(at.x) / tau + turn + reach * (turn - 0.5) * 0.3) * 13
  length = 0.45 + fract(sin(floor(around) * 7.3 + turn * 90) * 41) * 0.55
  off_blade = (fract(around) - 0.5).abs() * reach * tau / 13
  blade = cover(max(off_blade - (length - reach) * 0.11, reach - length), blur)
  root = black.with_alpha(smoothstep(0.6, 0, reach) * 0.3)
  over(root, color * (0.55 + reach / length * 0.85), blade * 0.9)
}

fn blossom(at: Vec2, turn: F32, color: Rgb, light: Light, blur: F32) -> Rgba {
  outline = at.length() - 0.5 - cos(at.y.atan2(at.x) * 2.5 + turn * tau).abs() * 0.45
  paint = over(transparent, color * (0.7 + at.length() * 0.4), cover(outline, blur))
  over(paint, rgb(0.7, 0.42, 0.03) * light.sky.sun, cover(at.length() - 0.22, blur))
}

fn stone(at: Vec2, turn: F32, color: Rgb, light: Light, blur: F32) -> Rgba {
  outline = at.length() - 0.6 - noise(at.rotate(direction(turn * tau)) + turn * 50) * 0.4
  shadow = black.with_alpha(smoothstep(1, 0.5, (at + light.sunward * 0.2).length()) * 0.6)
  lit = 0.45 + saturate(at.dot(light.sunward) + 0.5) * 0.7 + noise(at * 5 + turn * 9) * 0.25
  over(shadow, color * lit, cover(outline, blur))
}
