// Calls, as rings of color. They're drawn on a texture of their own, whose color is the light that
// they throw on the fog, and whose alpha is how much of it they clear. In a hunt, that decides
// which birds show (hiding.stet).
import gpu
import graphics { Frame, Texture }
import shading { Quad, Rgb, Rgba, Vec2, black, exp, noise, smoothstep, transparent }
import ../field/calls { Call, lifetime }
import ./light { Light }

// The clear patch grows to `reach` meters.
data Ring { at: Vec2, age: F32, reach: F32, color: Rgb }

// A faint ripple runs on past the clear patch, to this many times its reach.
const overshoot: F32 = 2.2

// Nothing of a ring shows this many meters from its call. The widest ripple ends at 13.2 m, and the
// fog can bend it by about two more.
const out_of_range: F32 = 16

fn Ring.new(call: Call, time: F32, color: Rgb) -> Ring {
  Ring { at: call.at, age: time - call.time, reach: if call.is_answer { 4.6 } else { 6 }, color }
}

// The alpha that the rings' texture has at a place, worked out without the GPU.
pub fn clearing_at(heard: [Call], at: Vec2, time: F32) -> F32 {
  near = heard.filter(call => (call.at - at).length() < out_of_range)
  near.sum(call => Ring(call, time, black).paint(at).a)
}

pub fn render(edit frame: Frame, heard: [Call], lighting: Light) -> Texture {
  rings = heard
    .filter(call => lighting.shows(call.at, out_of_range))
    .map(call => Ring(call, lighting.time, light.family_color(call.family)))

  frame.render_to_texture(
    frame.width.ceil_div(2),
    frame.height.ceil_div(2),
    transparent,
    (edit pass) => {
      pass.camera = lighting.view
      pass.draw_quads(
        gpu.Buffer.of(rings),
        :sum,
        ring => Quad.square(ring.at, ring.reach * overshoot),
        (pixel, ring) => ring.paint(pixel.position_2d()),
      )
    },
  )
}

fn Ring.paint(self, at: Vec2) -> Rgba {
  // The fog bends a ring more as it ages.
  distance = (at - @at).length() / @reach * (1 + (noise(at * 0.4 + @age * 0.2) - 0.5) * @age * 0.06)
  front = spread(@age)
  fading = smoothstep(lifetime, 0, @age)

  // A call has two notes, and so two rings.
  first = band(distance - front, 0.018 + @age * 0.02) * 1.5 + band(distance - front, 0.22) * 0.55
  second = band(distance - spread(@age - 0.35) * 0.85, 0.025) * smoothstep(0.35, 0.5, @age)
  ripple = band(distance - @age * 0.85, 0.05) * smoothstep(overshoot, 0.6, distance) * 0.35

  clearing = smoothstep(front * 1.25 + 0.01, front * 0.2, distance) * smoothstep(lifetime, 2, @age)
  (@color * ((first + second * fading * 0.8 + ripple) * fading)).with_alpha(clearing)
}

// A ring leaps out, and then slows as it nears its reach.
fn spread(age: F32) -> F32 { 1 - exp(max(age, 0) * -1.5) }

fn band(off: F32, width: F32) -> F32 { exp(-(off / width).powi(2)) }
