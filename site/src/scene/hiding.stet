// What a hunt hides. One rule must always hold: in a hunt, nothing gives away a bird on the ground
// where no call has cleared the fog.
//
// Three things could give one away: its figure (quail.stet), its footprints (threads.stet) and the
// arrow (../arrow.stet). Each asks here whether it needs a call's patch to show in, and then
// whether it has one. Anything new that tells where a bird is has to do the same.
import shading { Vec2, smoothstep, vec2 }
import ../field/calls { Call }
import ../field/field { Field }
import ../field/poses { Figure }
import ../rules/bird { Bird }
import ./rings

// The picture goes by a figure's lift, since that's what it draws. A figure only catches up with
// its bird at a tick, so one that a pounce has just flushed is still drawn on the ground, and stays
// hidden.
pub fn figure_needs_patch(figure: Figure, meadow: Field) -> Bool {
  meadow.is_hunt_on() and figure.after.lift == 0
}

// The arrow chooses among the birds themselves, and its claim is about those. So it goes by a
// bird's flight, which can begin up to a tick before the figure rises.
fn bird_needs_patch(member: Bird, meadow: Field) -> Bool {
  meadow.is_hunt_on() and not member.is_flying()
}

// Footprints show through the fog once a reunion's light has reached them. A shader works out how
// `lit` they are, and it can't read a Field, so it's handed a flag.
pub fn stride_needs_patch(lit: F32, is_hunt_on: Bool) -> Bool { is_hunt_on and lit == 0 }

// The picture finds the patches pixel by pixel, from how much of the ground the drawn fog hides.
// Nothing shows where that's `thick_veil` or more, and with no call it's never below 0.87.
const thick_veil: F32 = 0.7
const thin_veil: F32 = 0.4

// How much a call has uncovered a place where the fog hides this much, from 0 to 1.
pub fn uncovered(hidden: F32) -> F32 { smoothstep(thick_veil, thin_veil, hidden) }

// How much of a figure or a footprint to draw there, from 0 to 1.
pub fn share_shown(needs_patch: Bool, hidden: F32) -> F32 {
  if needs_patch { uncovered(hidden) } else { 1 }
}

// The arrow can't see the drawn fog, which is on the GPU and only covers the window. So it finds
// the patches from how much the rings clear. This much shows a bird plainly in the thickest fog and
// the brightest glow, as mist.tests checks. It's another measure than `thick_veil`, and only equal
// by chance.
pub const ample_clearing: F32 = 0.7

// Whether a place is well inside a patch. The ragged edge of one doesn't count.
pub fn have_cleared(heard: [Call], at: Vec2, time: F32) -> Bool {
  rings.clearing_at(heard, at, time) >= ample_clearing
}

// Whether the arrow has to pass over a bird.
pub fn is_hidden(member: Bird, meadow: Field) -> Bool {
  bird_needs_patch(member, meadow)
    and not have_cleared(meadow.calls, member.at.meters(), meadow.time())
}

test "a call clears the place around it, but not at once, far off or as it dies away" {
  at = vec2(50, 50)
  heard = [Call { at, family: 0, time: 100, is_answer: each(false, true) }]
  expect have_cleared(heard, at, 100.1) and have_cleared(heard, at + 1.5, 102)
  expect not have_cleared(heard, at + 1.5, 100.1) and not have_cleared(heard, at + 4, 102)
  expect not have_cleared(heard, at, 103.5) and not have_cleared([], at, 102)
}
