// Threads of footprints. They're faint while a family searches, and when it comes together a light
// runs out along them from the knot.
import gpu
import graphics { RenderPass, Texture }
import shading { Quad, Rgb, Rgba, Vec2, exp, fract, mix, smoothstep, vec2 }
import ../field/trails { Stride, Trail, loose_lifetime, tied_lifetime }
import ./hiding
import ./ink { cover, taper }
import ./light { Light }
import ./mist

// `tied` is far in the future for a stride that hasn't been.
pub data Thread { from: Vec2, to: Vec2, color: Rgb, trodden: F32, tied: F32 }

// The light goes back through a bird's walk this many times faster than the bird came.
const rewind: F32 = 9

// There may be tens of thousands, so gather them once a tick and not once a frame.
pub fn gather(all: [Trail], lighting: Light) -> gpu.Buffer<Thread> {
  var found = List<Thread>()
  margin = lighting.view.size.x * 0.15
  for family, trail in all {
    color = light.family_color(family)
    for stride in trail.strides {
      if not lighting.shows(stride.to, margin) { continue }
      Stride { from, to, trodden, tied } = stride
      found.push(Thread { from, to, color, trodden, tied: tied else 1e9 })
    }
  }

  gpu.Buffer.of(found)
}

pub fn draw(
  edit pass: RenderPass,
  threads: gpu.Buffer<Thread>,
  is_hunt_on: Bool,
  veil: Texture,
  lighting: Light,
) {
  pass.draw_quads(
    threads,
    :premultiplied,
    thread => {
      half = (thread.to - thread.from) / 2
      down = half.perpendicular().normalize_or_zero() * (0.3 + lighting.pixel)
      Quad { center: thread.from + half, across: half, down }
    },
    (pixel, thread) => {
      at = pixel.position_2d()
      thread.paint(at, pixel.uv.x, mist.hidden_at(at, veil, lighting), is_hunt_on, lighting)
    },
  )
}

fn Thread.paint(
  self,
  place: Vec2,
  along: F32,
  hidden: F32,
  is_hunt_on: Bool,
  lighting: Light,
) -> Rgba {
  at = ink.seen_facing(place - @from, (@to - @from).normalize_or_zero())
  half = (@to - @from).length() / 2
  side: F32 = if along < 0.5 { 1 } else { -1 }
  blur = lighting.pixel * 1.2
  prints = cover(footprint(vec2((fract(along * 2) - 0.5) * half, at.y - side * 0.125)), blur)
  (faint, lit, flash) = @brightness(lighting)
  line = cover(at.y.abs() - 0.016, blur)
  halo = smoothstep(0.3, 0, at.y.abs()) * (lit * 0.1 + flash * 0.4)

  clear = 1 - hidden
  amount = prints * mix(max(faint * 0.5, lit * 0.9), max(faint.sqrt(), lit) * 0.95, clear)
    + line * (faint * 0.1 + lit * 0.4)

  shown = hiding.share_shown(hiding.stride_needs_patch(lit, is_hunt_on), hidden)
  (@color * (1.25 + flash * 0.5) + 0.08 + flash * 0.12).opaque() * (min(amount + halo, 1) * shown)
}

// How much the stride shows by being fresh, by being tied in, and as the light passes over it.
fn Thread.brightness(self, lighting: Light) -> (F32, F32, F32) {
  time = lighting.time
  faint = smoothstep(loose_lifetime, 0, time - @trodden).powi(6) * (1 - lighting.remoteness() * 0.5)
  since_lit = time - @tied - (@tied - @trodden) / rewind
  if since_lit < 0 { return (faint, 0, 0) }

  (arriving, leaving) = (smoothstep(0, 0.3, since_lit), smoothstep(tied_lifetime, 0, time - @tied))
  (faint, arriving * leaving * (0.4 + exp(since_lit * -0.1) * 0.6), arriving * exp(-since_lit))
}

// Three toes point forward from the heel.
fn footprint(at: Vec2) -> F32 {
  (mirrored, heel) = (vec2(at.x, at.y.abs()), vec2(-0.07, 0))
  min(
    taper(mirrored, heel, vec2(0.12, 0), 0.03, 0.014),
    taper(mirrored, heel, vec2(0.07, 0.095), 0.03, 0.014),
  )
}
