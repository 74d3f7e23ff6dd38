// A feather that's been won. It bursts up golden from where its bird stood, twirls in a ring of
// sparks, and then swoops to the fox with more of them in its wake.
import gpu
import graphics { RenderPass }
import math { tau }
import shading { Quad, Rgba, Vec2, direction, exp, rgb, sin, smoothstep, vec2, white }
import ../field/field { Field, step_seconds }
import ./ink { cover, oval, over, taper }
import ./light { Light }

const seconds_aloft: F32 = 2.6
const spark_count = 10
const gold = rgb(1, 0.62, 0.06)

// A feather or a spark. `size` is its radius in meters.
pub data Glint { at: Vec2, angle: F32, size: F32, is_feather: Bool }

pub fn draw(edit pass: RenderPass, meadow: Field, lighting: Light) {
  chase = meadow.hunt else return
  var glints = List<Glint>()
  for pounce in chase.pounces {
    age = F32(meadow.steps - pounce.landed) * step_seconds
    if age >= seconds_aloft { continue }
    for from in pounce.won {
      glints.append(sparks(from, meadow.fox.at(), age))
      glints.push(prize(from, meadow.fox.at(), age))
    }
  }

  // Like the fox, these are drawn larger from afar.
  scale = 1 + lighting.remoteness() * 1.5
  pass.draw_quads(
    gpu.Buffer.of(glints.filter(glint => glint.size > 0.01)),
    :premultiplied,
    glint => Quad.square(glint.at, glint.size * scale * 1.5),
    (pixel, glint) => {
      size = glint.size * scale
      at = ink.seen_facing(pixel.position_2d() - glint.at, direction(glint.angle)) / size
      if glint.is_feather {
        plume(at, lighting.time, lighting.pixel * 1.3 / size)
      } else {
        star(at)
      }
    },
  )
}

// The feather, `age` seconds after it was won.
pub fn prize(from: Vec2, hunter: Vec2, age: F32) -> Glint {
  (risen, swoop) = (1 - exp(age * -5), smoothstep(1.5, seconds_aloft, age))
  hovering = from + vec2(sin(age * 3 + from.x) * 0.4, -2.2) * risen
  Glint {
    at: hovering.mix(hunter, swoop) + (hunter - from).perpendicular() * (swoop * (1 - swoop) * 1.6),
    angle: risen * tau - 0.9 + sin(age * 4 + from.y) * 0.25 + swoop * 3,
    size: (risen * 1.5 + sin(min(age * 6, tau / 2)) * 0.5) * (1 - swoop.powi(3)),
    is_feather: true,
  }
}

// Each spark flies out in the ring, and has a twin that follows the feather a little late.
fn sparks(from: Vec2, hunter: Vec2, age: F32) -> List<Glint> {
  var all = List<Glint>()
  for k in 0..spark_count {
    share = F32(k) / spark_count
    outward = direction(share * tau + age * 0.8)
    twinkle = 0.8 + sin(age * 14 + F32(k) * 2.4) * 0.3
    spark = Glint {
      at: prize(from, hunter, min(age, 1.5)).at + outward * (3 * (1 - exp(age * -3.5))),
      angle: age * 2,
      size: smoothstep(1.5, 0.5, age) * twinkle * 0.6,
      is_feather: false,
    }

    all.push(spark)
    all.push(Glint {
      ..spark,
      at: prize(from, hunter, max(age - share * 0.4, 0)).at + outward * (share * 0.5),
      size: smoothstep(1.3, 1.7, age) * smoothstep(seconds_aloft, 2.3, age) * twinkle * 0.45,
    })
  }

  all
}

// `at` is in the feather's own radii. A gleam runs along its barbs.
fn plume(seen: Vec2, time: F32, blur: F32) -> Rgba {
  at = vec2(seen.x, seen.y - seen.x * seen.x * 0.22)
  barbs = sin((at.x - at.y.abs() * 1.2) * 22)
  vane = oval(at - vec2(0.15, 0), vec2(0.8, 0.27 + at.x * 0.06)) + barbs * 0.012
  shaft = taper(at, vec2(-1, 0), vec2(0.8, 0), 0.04, 0.012)
  gleam = smoothstep(0.6, 1, sin(at.x * 2.5 - time * 6))

  halo = (gold * 1.1 + 0.15).with_alpha(0.7) * (smoothstep(1.5, 0, seen.length()).powi(2) * 0.7)
  edged = over(halo, gold * 0.2, cover(min(vane, shaft) - 0.04, blur))
  feathered = over(edged, (gold * (1 + barbs * 0.18)).mix(white, gleam * 0.45), cover(vane, blur))
  over(feathered, rgb(1, 0.95, 0.75), cover(shaft, blur))
}

// A star with four points.
fn star(at: Vec2) -> Rgba {
  shine = smoothstep(1.15, 0.6, at.x.abs().sqrt() + at.y.abs().sqrt())
  gold.mix(white, shine * 0.7).opaque() * shine
}
