// The meadow as the followed bird believes it to be: how far it can see, and a mark wherever it
// last had news of a relative or of the fox. A mark stays put, wherever its owner has really gone.
import gpu
import graphics { RenderPass }
import math { tau }
import shading { Quad, Rgb, Rgba, Vec2, black, exp, fract, rgb, smoothstep, vec2, white }
import ../field/field { Field }
import ../field/poses { Figure }
import ../rules/bird { Clue, second }
import ../rules/spot
import ./ink { cover, oval, over }
import ./light { Light }

// `doubt` is the radius of the circle around a mark, and `weight` fades as the news ages.
data Mark { from: Vec2, at: Vec2, color: Rgb, doubt: F32, weight: F32, is_bird: Bool }

const fox_color = rgb(1, 0.25, 0.03)

pub fn draw(edit pass: RenderPass, meadow: Field, figure: Figure, lighting: Light) {
  marks = gpu.Buffer.of(marks_of(meadow, figure))
  pass.draw_quads(
    marks,
    :premultiplied,
    mark => Quad.stroke(mark.from, mark.at, 0.2 + lighting.pixel * 2),
    (pixel, mark) => mark.paint_leash(pixel.position_2d(), lighting),
  )
  pass.draw_quads(
    marks,
    :premultiplied,
    mark => Quad.square(mark.at, mark.doubt + 0.3 + lighting.pixel * 3),
    (pixel, mark) => mark.paint(pixel.position_2d() - mark.at, lighting),
  )
}

fn marks_of(meadow: Field, figure: Figure) -> List<Mark> {
  covey = meadow.flock.families[figure.family]
  member = covey.birds[figure.rank]
  from = figure.before.mix(figure.after, meadow.tick_progress()).at
  sight = F32(meadow.fog.sight_from(member.at)) / F32(spot.meter)

  var marks: List<Mark> = [
    Mark { from, at: from, color: white, doubt: sight, weight: 0.55, is_bird: false },
  ]
  for rank, clue in member.clues {
    if rank == figure.rank or clue.is_in_sight(covey.now) { continue }
    marks.push(mark_of(clue, from, covey.now, light.family_color(figure.family) * 1.2 + 0.15))
  }

  if member.known_fox(covey.now) is not none and member.fox is some(clue) {
    marks.push(Mark { ..mark_of(clue, from, covey.now, fox_color), doubt: 2.2, is_bird: false })
  }

  marks
}

fn mark_of(clue: Clue, from: Vec2, now: Int, color: Rgb) -> Mark {
  age = F32(now - clue.when) / F32(second)
  doubt = 1 + (1 - exp(age * -0.1)) * 1.4
  Mark {
    from,
    at: clue.at.meters(),
    color,
    doubt,
    weight: 0.45 + exp(age * -0.12) * 0.55,
    is_bird: true,
  }
}

// A dashed line runs from the bird to the mark.
fn Mark.paint_leash(self, place: Vec2, lighting: Light) -> Rgba {
  at = ink.seen_facing(place - @from, (@at - @from).normalize_or_zero())
  ends = smoothstep(0.9, 1.3, at.x) * smoothstep(0, 0.2, (@at - @from).length() - @doubt - at.x)
  @stroke(at.y.abs(), lighting) * (dashes(at.x * 1.1 - lighting.time) * ends)
}

// A dashed circle, with the outline of a quail in it if it stands for one.
fn Mark.paint(self, at: Vec2, lighting: Light) -> Rgba {
  around = at.y.atan2(at.x) / tau * if @is_bird { 12 } else { 48 }
  circle = @stroke((at.length() - @doubt).abs(), lighting) * dashes(around + lighting.time * 0.3)
  if not @is_bird { return circle }

  ghost = min(oval(at + vec2(0.08, 0), vec2(0.46, 0.36)), (at - vec2(0.4, -0.24)).length() - 0.2)
  over(
    circle + @stroke(ghost.abs(), lighting),
    @color,
    cover(ghost, lighting.pixel) * @weight * 0.7,
  )
}

// A line has a dark edge, so that it shows on pale fog too.
fn Mark.stroke(self, off: F32, lighting: Light) -> Rgba {
  edge = black.with_alpha(smoothstep(lighting.pixel * 3.5, 0, off) * 0.45)
  over(edge, @color, cover(off - lighting.pixel * 1.1, lighting.pixel)) * @weight
}

fn dashes(along: F32) -> F32 { smoothstep(0.35, 0.27, (fract(along) - 0.5).abs()) }
