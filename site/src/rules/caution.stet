// How a fox quiets a bird.
import ./luck { Chance }
import ./spot { Spot, meter }

// A bird never calls when it knows of a fox this near.
pub const hush_reach = 6 * meter

// A fox that's farther than this doesn't trouble it.
pub const wary_reach = 16 * meter

// The chance that a bird calls, given its urge to and where it believes the fox to be.
pub fn willingness(urge: Chance, bird: Spot, fox: Spot?) -> Chance {
  claim result <= urge
  claim if fox is some(near) and bird.is_within(hush_reach, near) { result == 0 }
  claim if fox is some(far) and not bird.is_within(wary_reach, far) { result == urge }
  claim if fox is none { result == urge }

  known = fox else return urge
  (hushed, easy) = (hush_reach * hush_reach, wary_reach * wary_reach)
  urge * (bird.distance_squared(known).clamp(hushed, easy) - hushed) / (easy - hushed)
}

pub proof fn a_nearer_fox_never_emboldens(urge: Chance, bird: Spot, near: Spot, far: Spot) {
  require bird.distance_squared(near) <= bird.distance_squared(far)
  claim willingness(urge, bird, near) <= willingness(urge, bird, far)
}

test "a bird grows bolder as the fox draws off" {
  bird = Spot { x: 0, y: 0 }
  chances = [0, 600, 1100, 1600, 9000].map(x => willingness(2200, bird, Spot.nearest(x, 0)))
  expect chances == [0, 0, 850, 2200, 2200]
}
