// Helpers for cutting shapes out of quads. A shape is a function that gives the distance to its
// outline, which is negative inside it. Paint is premultiplied by its alpha.
import shading { Quad, Rgb, Rgba, Vec2, saturate, vec2 }

// A quad that isn't drawn.
pub const nowhere = Quad { center: vec2(0, 0), across: vec2(0, 0), down: vec2(0, 0) }

// This is only exact near the outline, which is where it matters.
pub fn oval(at: Vec2, radii: Vec2) -> F32 { ((at / radii).length() - 1) * min(radii.x, radii.y) }

// A line with round ends, whose radius goes evenly from `first` to `last`.
pub fn taper(at: Vec2, from: Vec2, to: Vec2, first: F32, last: F32) -> F32 {
  span = to - from
  along = saturate((at - from).dot(span) / max(span.length_squared(), 1e-6))
  (at - from - span * along).length() - (first + (last - first) * along)
}

// How much of a pixel a shape covers, if its edge fades over the width `blur`.
pub fn cover(distance: F32, blur: F32) -> F32 { saturate(0.5 - distance / blur) }

// Lays a color over what's been painted so far.
pub fn over(paint: Rgba, color: Rgb, amount: F32) -> Rgba { paint.mix(color.opaque(), amount) }

// A point as it's seen by something that faces this way: x is ahead, and y is to its right.
pub fn seen_facing(offset: Vec2, facing: Vec2) -> Vec2 {
  vec2(offset.dot(facing), offset.dot(facing.perpendicular()))
}

expect oval(vec2(2, 0), vec2(2, 1)) == 0 and oval(vec2(0, 3), vec2(2, 1)) == 2
expect taper(vec2(5, 4), vec2(0, 0), vec2(10, 0), 1, 3) == 2
expect seen_facing(vec2(0, 3), vec2(0, 1)) == vec2(3, 0)
