// Feathers that birds lose as they burst up from under the fox.
import gpu
import graphics { RenderPass }
import math { tau }
import shading { Quad, Rgba, Vec2, direction, exp, random, rgb, sin, smoothstep, transparent, vec2 }
import ../field/field { Fright, fright_seconds }
import ./ink { cover, oval, over }
import ./light { Light }

pub data Feather { at: Vec2, angle: F32, opacity: F32 }

const per_bird = 4

pub fn draw(edit pass: RenderPass, frights: [Fright], lighting: Light) {
  feathers =
    frights.flat_map(fright => List.filled_by(per_bird, k => feather(fright, k, lighting.time)))
  pass.draw_quads(
    gpu.Buffer.of(feathers),
    :premultiplied,
    one => Quad.square(one.at, 0.45),
    (pixel, one) => one.paint(pixel.position_2d(), lighting),
  )
}

// A feather is thrown outward, and then rocks from side to side as it sinks into the fog.
pub fn feather(fright: Fright, index: Int, time: F32) -> Feather {
  seed = (fright.at.x * 100 + fright.at.y * 7000).to_int_clamped(0, 9_000_000) * 8 + index * 2
  (age, heading) = (time - fright.time, random(seed) * tau)
  thrown = direction(heading) * ((1 + random(seed + 1) * 2.5) * (1 - exp(age * -2.5)))
  rocking = sin(age * 2.4 + heading * 3)
  Feather {
    at: fright.at + thrown + vec2(rocking * 0.25, 0.05) * max(age, 0).sqrt() + vec2(0.3, 0.1) * age,
    angle: heading + rocking * 0.6,
    opacity: smoothstep(fright_seconds, fright_seconds / 2, age),
  }
}

fn Feather.paint(self, place: Vec2, lighting: Light) -> Rgba {
  seen = ink.seen_facing(place - @at, direction(@angle))
  at = vec2(seen.x, seen.y - seen.x * seen.x * 0.7)
  bars = smoothstep(0.2, 0.8, sin((at.x - at.y.abs()) * 26))
  color = rgb(0.95, 0.85, 0.66).mix(rgb(0.4, 0.18, 0.06), bars * smoothstep(-0.1, 0.1, at.x))
  outline = min(oval(at - vec2(0.05, 0), vec2(0.27, 0.1)), oval(at, vec2(0.38, 0.015)))
  over(
    transparent,
    color * (lighting.sky.sun * 0.5 + 0.35),
    cover(outline, lighting.pixel * 1.3) * @opacity,
  )
}
