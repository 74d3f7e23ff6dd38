// The braid that a reunited family treads. It follows the same waves as the birds do in
// knot.strand.
import gpu
import graphics { RenderPass, Texture }
import math { tau }
import shading {
  Quad, Rgb, Rgba, Vec2, cos, exp, fract, mix, noise, saturate, sin, smoothstep, sqrt, transparent,
}
import ../field/trails { Knot, Trail, unraveling_time }
import ../rules/bird { second }
import ../rules/knot { radius, swing, weaving_time }
import ./ink { cover, over }
import ./light { Light }
import ./mist

// `woven` and `frayed` go from 0 to 1, and `age` is in seconds.
data Braid { at: Vec2, color: Rgb, waves: F32, age: F32, woven: F32, frayed: F32 }

const glow_radius: F32 = 5

pub fn draw(edit pass: RenderPass, all: [Trail], veil: Texture, lighting: Light) {
  var braids = List<Braid>()
  for family, trail in all {
    if trail.knot is some(tie) and lighting.shows(tie.at, glow_radius) {
      braids.push(braid_of(tie, family, lighting.time))
    }
  }

  pass.draw_quads(
    gpu.Buffer.of(braids.filter(braid => braid.frayed < 1)),
    :premultiplied,
    braid => Quad.square(braid.at, glow_radius),
    (pixel, braid) => {
      at = pixel.position_2d()
      braid.paint(at - braid.at, mist.hidden_at(at, veil, lighting), lighting)
    },
  )
}

// The weaving stops where it had got to when the family was flushed.
fn braid_of(tie: Knot, family: Size, time: F32) -> Braid {
  left = tie.left else time
  Braid {
    at: tie.at,
    color: light.family_color(family),
    waves: F32(tie.strands),
    age: max(time - tie.tied, 0),
    woven: (left - tie.tied) * F32(second) / F32(weaving_time),
    frayed: (time - left) / unraveling_time,
  }
}

fn Braid.paint(self, at: Vec2, hidden: F32, lighting: Light) -> Rgba {
  // The fog glows around a new knot, and then settles to an ember.
  warmth = smoothstep(0, 1, @age) * (0.16 + exp(@age * -0.15) * 0.4) * saturate(1 - @frayed * 3)
  glow = smoothstep(glow_radius, 0.5, at.length()).powi(2) * warmth * (0.3 + hidden * 0.7)
  var paint = (@color * 1.2 + 0.15).with_alpha(0.6) * glow
  if (at.length() - radius).abs() > swing + 0.3 + lighting.pixel { return paint }

  // The strands that dip under go down first.
  var cords = transparent
  for layer in 0..2 {
    for strand in 0..3 {
      phase = (@waves * at.y.atan2(at.x) + F32(strand) * tau) / 3
      if (sin(phase * 2) > 0) == (layer == 1) { cords = @cord(cords, at, phase, lighting) }
    }
  }

  cords *= smoothstep(0, 0.3, noise(at * 2 + @at) * 0.7 + 0.3 - @frayed)
    * mix(1, 0.3 + exp(@age * -0.03) * 0.6, hidden)
  cords + paint * (1 - cords.a)
}

// One strand, which is twisted like a rope and has a dark edge to part it from those below.
fn Braid.cord(self, under: Rgba, at: Vec2, phase: F32, lighting: Light) -> Rgba {
  slope = swing * cos(phase) * @waves / 3 / max(at.length(), 0.5)
  off = (at.length() - radius - swing * sin(phase)) / sqrt(1 + slope * slope)
  trodden = smoothstep(0, 0.03, @woven - fract(phase / tau))
  twist = sin(phase * 13 + off * 30) * smoothstep(0.09, 0.04, lighting.pixel)
  shine = 0.75 + twist * 0.25 + sin(phase * 2) * 0.15 + sin(phase - lighting.time * 1.5) * 0.12
  edged = over(under, @color * 0.12, cover(off.abs() - 0.12, lighting.pixel * 2) * trodden * 0.55)
  over(edged, (@color * 1.3 + 0.2) * shine, cover(off.abs() - 0.07, lighting.pixel * 1.3) * trodden)
}
