// A quail from above: a plump, streaked back, a striped head and a bobbing plume.
import gpu
import graphics { RenderPass, Texture }
import shading {
  Quad, Rgb, Rgba, Vec2, black, floor, fract, rgb, saturate, sin, smoothstep, sqrt, transparent,
  vec2, white,
}
import ../field/poses { Pose }
import ../world { World }
import ./hiding
import ./ink { cover, oval, over, taper }
import ./light { Light }
import ./mist

// `gait` goes from 0 when it's still to 1 when it walks. `phase` keeps birds out of step. The fog
// doesn't hide a bird that `is_revealed`, and hides all of one that `needs_patch`, as hiding.stet
// explains.
data Quail {
  pose: Pose,
  color: Rgb,
  size: F32,
  gait: F32,
  phase: F32,
  is_revealed: Bool,
  needs_patch: Bool,
  is_alarmed: Bool,
}

// Where a bird wears its mark of alarm, whichever way it faces.
pub const alarm_offset: Vec2 = vec2(0, -0.9)

// Birds on the ground and birds in the air are drawn apart, so that the fox can go between them.
pub type Level = ground | air

pub fn draw(edit pass: RenderPass, world: World, level: Level, veil: Texture, lighting: Light) {
  birds = in_view(world, level, lighting)
  pass.draw_quads(
    gpu.Buffer.of(birds),
    :premultiplied,
    quail => Quad.square(quail.pose.at, quail.size * (1.05 + quail.pose.lift * 2.4)),
    (pixel, quail) => {
      at = pixel.position_2d()
      quail.through_fog(at - quail.pose.at, mist.hidden_at(at, veil, lighting), lighting)
    },
  )

  // A mark shows just as much as its bird does. The veil can't say that of one outside the picture.
  alarmed = birds.filter(quail => quail.is_alarmed and lighting.shows(quail.pose.at, 0))
  pass.draw_quads(
    gpu.Buffer.of(alarmed.map(quail => quail.pose.at)),
    :premultiplied,
    bird => Quad.square(bird + alarm_offset, 0.4 + lighting.pixel),
    (pixel, bird) => {
      shown = hiding.uncovered(mist.hidden_at(bird, veil, lighting))
      alarm(pixel.position_2d() - bird - alarm_offset, lighting) * shown
    },
  )
}

fn in_view(world: World, level: Level, lighting: Light) -> List<Quail> {
  world.field.figures.filter_map(figure => {
    is_flying = figure.before.lift + figure.after.lift > 0
    if is_flying == (level == :air) and lighting.shows(figure.after.at, 5) {
      covey = world.field.flock.families[figure.family]
      member = covey.birds[figure.rank]
      needs_patch = hiding.figure_needs_patch(figure, world.field)
      Quail {
        pose: figure.before.mix(figure.after, world.field.tick_progress()),
        color: light.family_color(figure.family),
        size: 1.12 - F32(figure.rank) * 0.04,
        gait: saturate((figure.after.at - figure.before.at).length() * 10),
        phase: F32(figure.family * 8 + figure.rank),
        is_revealed: world.reveals(figure),
        needs_patch,
        is_alarmed: needs_patch and member.known_fox(covey.now) is not none,
      }
    } else {
      none
    }
  })
}

// `hidden` is how much of the ground the fog hides at that offset from the bird.
fn Quail.through_fog(self, offset: Vec2, hidden: F32, lighting: Light) -> Rgba {
  depth = if @is_revealed { 0 } else { smoothstep(0.7, 0, @pose.lift) }
  buried = hidden * depth
  shown = hiding.share_shown(@needs_patch, hidden)
  @fogged(@paint(offset, buried, lighting), buried, lighting) * shown
}

// A white exclamation mark on a red disc, which has a white rim to part it from the flowers.
fn alarm(at: Vec2, lighting: Light) -> Rgba {
  blur = lighting.pixel * 1.3
  rim = over(transparent, white, cover(at.length() - 0.38, blur))
  disc = over(rim, rgb(0.85, 0.02, 0.02), cover(at.length() - 0.33, blur))
  stroke = taper(at, vec2(0, -0.18), vec2(0, 0.02), 0.06, 0.04)
  over(disc, white, cover(min(stroke, (at - vec2(0, 0.19)).length() - 0.055), blur))
}

// Under the fog, a bird is only a soft shadow with a hint of its family's color.
fn Quail.fogged(self, paint: Rgba, buried: F32, lighting: Light) -> Rgba {
  shadow =
    (lighting.sky.shade * (@color * 0.7 + 0.3)).opaque() * (paint.a * (0.3 + (1 - buried) * 2))
  paint.mix(shadow, smoothstep(0.35, 0.85, buried))
}

fn Quail.paint(self, offset: Vec2, buried: F32, lighting: Light) -> Rgba {
  scale = @size * (1 + @pose.lift * 0.35 - @pose.crouch * 0.12)
  blur = lighting.pixel * 1.3 / scale + smoothstep(0.6, 1, buried) * 0.09
  stride = sin(lighting.time * 17 + @phase) * @gait
  facing = (@pose.facing + @pose.facing.perpendicular() * (stride * 0.07)).normalize_or_zero()
  at = ink.seen_facing(offset, facing) / scale
  sunward = ink.seen_facing(lighting.sunward, facing)

  shadow = oval(at + sunward * (0.1 + @pose.lift * 1.5), vec2(0.46, 0.33 + @pose.lift * 0.2))
  body = @head(@back(@wings(at, lighting.time, blur), at, sunward, blur), at, stride, blur)
  lit = body * (lighting.sky.sun * 0.7 + 0.3).opaque()
  lit + black.with_alpha(cover(shadow, 0.3 + blur) * (0.5 - @pose.lift * 0.36)) * (1 - body.a)
}

// The wings whir as the bird climbs. They fold away as it lands.
fn Quail.wings(self, at: Vec2, time: F32, blur: F32) -> Rgba {
  spread = smoothstep(0, 0.3, @pose.lift) * (0.82 + sin(time * 34 + @phase) * 0.18)
  if spread < 0.01 { return transparent }
  out = at.y.abs() / spread
  behind = 0.34 - out * out * 0.42 + out * 0.12 - at.x
  quill = fract((at.x - 0.35).atan2(out - 0.15) * 6)
  chord = sqrt(saturate(1.08 - out)) * (0.56 - quill * 0.08)
  color = rgb(0.27, 0.135, 0.06).mix(@color, smoothstep(0.6, 1, behind / 0.5 + out * 0.45) * 0.75)
  outline = max(max(-behind, behind - chord), out - 1.08)
  over(transparent, color * (0.9 - quill * 0.45), cover(outline, blur))
}

fn Quail.back(self, under: Rgba, at: Vec2, sunward: Vec2, blur: F32) -> Rgba {
  tail = taper(at, vec2(-0.2, 0), vec2(-0.55, 0), 0.15, 0.08 + @pose.lift * 0.07)
  paint = over(under, rgb(0.13, 0.085, 0.06), cover(tail, blur))

  // Pale streaks run down the back, and the breast has the family's color.
  lane = at.y / (0.5 + at.x * 0.35) * 4.5
  fleck = vec2(fract(at.x * 4.5 + floor(lane + 0.5) * 0.5) - 0.5, (fract(lane + 0.5) - 0.5) * 1.7)
  plumage = rgb(0.33, 0.145, 0.055)
    .mix(rgb(0.9, 0.72, 0.45), smoothstep(0.42, 0.25, fleck.length()) * 0.75)
    .mix(@color, smoothstep(0.12, 0.22, at.x + at.y * at.y * 1.3))
  outline = oval(vec2(at.x, at.y * (1 - at.x * 0.3)), vec2(0.44, 0.34 + @pose.song * 0.03))
  roundness = (1 + at.dot(sunward) * 1.3) * (0.4 + smoothstep(0, -0.12, outline) * 0.7)
  over(paint, plumage * roundness, cover(outline, blur))
}

// The head nods with each stride, stretches to call, and is drawn in to hide.
fn Quail.head(self, under: Rgba, at: Vec2, stride: F32, blur: F32) -> Rgba {
  from_head = at - vec2(0.5 + stride * 0.03 + @pose.song * 0.09 - @pose.crouch * 0.12, 0)
  mirrored = vec2(from_head.x, from_head.y.abs())
  beak = taper(mirrored, vec2(0.1, 0), vec2(0.26, @pose.song * 0.045), 0.05, 0.012)
  brow = taper(mirrored, vec2(0.11, 0.06), vec2(-0.08, 0.115), 0.016, 0.02)
  plume = taper(from_head, vec2(-0.1, 0), vec2(0.09, stride * 0.05), 0.015, 0.055)

  var paint = over(under, rgb(0.85, 0.6, 0.22), cover(beak, blur))
  paint = over(paint, rgb(0.36, 0.14, 0.05), cover(oval(from_head, vec2(0.18, 0.16)), blur))
  paint = over(paint, rgb(0.95, 0.9, 0.78), cover(brow, blur))
  over(paint, rgb(0.02, 0.015, 0.02), cover(plume, blur))
}
