// The fox, from above. It stands taller than the fog, which only laps at its edges.
import gpu
import graphics { RenderPass, Texture }
import shading {
  Quad, Rgb, Rgba, Vec2, black, mix, noise, rgb, saturate, sin, smoothstep, transparent, vec2,
}
import ../field/fox { Fox }
import ./ink { cover, oval, over, taper }
import ./light { Light }

const russet = rgb(0.8, 0.17, 0.02)
const ginger = rgb(0.95, 0.36, 0.06)
const cream = rgb(0.95, 0.88, 0.76)
const soot = rgb(0.035, 0.018, 0.018)

// The body's radius at each joint.
const girths: [F32; 7] = [0.36, 0.33, 0.37, 0.15, 0.33, 0.33, 0.05]

// `reach` is how far the paws are from under the body, ahead or behind.
data Pelt { spine: [Vec2; 7], facing: Vec2, reach: F32, lift: F32, crouch: F32 }

pub fn draw(edit pass: RenderPass, hunter: Fox, veil: Texture, lighting: Light) {
  reach = sin(hunter.stride) * saturate(hunter.speed) * (0.38 + hunter.speed * 0.03)
  pass.draw_quads(
    gpu.Buffer.of([
      Pelt {
        spine: hunter.spine,
        facing: hunter.facing,
        reach,
        lift: hunter.lift(),
        crouch: hunter.crouch,
      },
    ]),
    :premultiplied,
    pelt => Quad.square(pelt.spine[2], 4 * pelt.size(lighting)),
    (pixel, pelt) => pelt.paint(pixel.position_2d(), veil, lighting),
  )
}

// A leaping fox is nearer to the viewer, and a crouching one is farther. It's also drawn larger
// from afar, so it can't be mislaid.
fn Pelt.size(self, lighting: Light) -> F32 {
  1 + @lift * 0.3 - @crouch * 0.1 + lighting.remoteness() * 0.9
}

fn Pelt.paint(self, place: Vec2, veil: Texture, lighting: Light) -> Rgba {
  at = @spine[2] + (place - @spine[2]) / @size(lighting)
  blur = lighting.pixel * 1.3 / @size(lighting)
  legs = over(transparent, soot, cover(@legs(at), blur))
  fur = @head(@body(legs, at, lighting.sunward, blur), at, blur)
  lit = fur * (lighting.sky.sun * 0.5 + 0.35).opaque()

  fog = veil.sample(lighting.uv_of(place))
  lapping =
    smoothstep(-0.25, 0.1, @outline(at)) * (0.22 + @crouch * 0.3) * (1 - @lift) + @crouch * 0.15
  shadow = cover(@outline(at + lighting.sunward * (0.2 + @lift - @crouch * 0.2)), 0.7) * 0.4
  lit.mix(lit * (1 - fog.a) + fog * lit.a, lapping) + black.with_alpha(shadow) * (1 - lit.a)
}

fn Pelt.outline(self, at: Vec2) -> F32 {
  var nearest = taper(at, @spine[0], @spine[0] + @facing * 0.55, girths[0], 0.27)
  for joint in 1..7 {
    bone = taper(at, @spine[joint - 1], @spine[joint], girths[joint - 1], girths[joint])
    nearest = min(nearest, bone)
  }

  nearest
}

// A fox trots, so opposite corners move together. In a leap, it stretches out fore and aft, and
// to crouch it lays its forepaws beside its head.
fn Pelt.legs(self, at: Vec2) -> F32 {
  fore = ink.seen_facing(at - @spine[0], @facing)
  hind = ink.seen_facing(at - @spine[2], (@spine[1] - @spine[2]).normalize_or_zero())
  min(
    leg(fore, mix(0.15 + @crouch * 0.7 + @reach * shading.sign(fore.y), 1.05, @lift)),
    leg(hind, mix(-0.1 - @reach * shading.sign(hind.y), -1, @lift)),
  )
}

fn leg(at: Vec2, paw: F32) -> F32 {
  taper(vec2(at.x, at.y.abs()), vec2(0, 0.2), vec2(paw, 0.36), 0.12, 0.08)
}

fn Pelt.body(self, under: Rgba, at: Vec2, sunward: Vec2, blur: F32) -> Rgba {
  along_tail = ink.seen_facing(at - @spine[5], (@spine[6] - @spine[4]).normalize_or_zero())
  hairs = noise(along_tail * vec2(3, 20)) - 0.5
  depth = -@outline(at)
  facing_sun = (@outline(at + sunward * 0.1) + depth) / 0.1
  is_tip =
    smoothstep(-0.05, 0.05, along_tail.x + hairs * 0.35) * smoothstep(1, 0.8, along_tail.length())
  color = ginger.mix(russet, smoothstep(0.05, 0.33, depth + hairs * 0.12)).mix(cream, is_tip)
  over(under, color * (0.85 + facing_sun * 0.2 + hairs * 0.15), cover(-depth + hairs * 0.05, blur))
}

fn Pelt.head(self, under: Rgba, place: Vec2, blur: F32) -> Rgba {
  seen = ink.seen_facing(place - @spine[0], @facing) - vec2(0.62, 0)
  at = vec2(seen.x, seen.y.abs())
  cheeks = taper(at, vec2(0.4, 0.04), vec2(0.02, 0.3), 0.08, 0.11)
  skull = min(oval(at, vec2(0.32, 0.31)), taper(at, vec2(0.1, 0), vec2(0.66, 0), 0.21, 0.05))
  ear = taper(at, vec2(-0.08, 0.21), vec2(-0.36, 0.5).mix(vec2(-0.5, 0.26), @crouch), 0.15, 0.02)

  var paint = over(under, russet * 0.5, cover(skull - 0.04, 0.2) * under.a * 0.6)
  paint = over(paint, cream, cover(cheeks, blur))
  paint = over(paint, ginger.mix(russet, smoothstep(0.2, 0, at.y) * 0.6), cover(skull, blur))
  paint = over(paint, russet.mix(soot, smoothstep(0.17, 0.34, at.y)), cover(ear, blur))
  paint = over(paint, soot, cover(taper(at, vec2(0.2, 0.16), vec2(0.3, 0.11), 0.03, 0.02), blur))
  over(paint, soot, cover((at - vec2(0.68, 0)).length() - 0.06, blur))
}
