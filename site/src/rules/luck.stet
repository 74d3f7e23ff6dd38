// Dice with no state, so that a bird's choice is a plain function of what it knows.
import shading

pub const certain = 10_000

// A probability, in ten-thousandths.
pub type Chance = Int where 0 <= it <= certain

// Something happens when a roll is below its Chance.
pub type Roll = Int where 0 <= it < certain

// The same seed and turn always give the same roll.
pub fn roll(seed: Int, turn: Int) -> Roll {
  (fraction(seed, turn) * F32(certain)).to_int_clamped(0, certain - 1)
}

// The same as a number that's at least 0 and less than 1.
pub fn fraction(seed: Int, turn: Int) -> F32 { shading.random(seed *% 1_000_003 +% turn *% 7919) }

test "a one in ten chance comes up about one time in ten" {
  hits = List.filled_by(10_000, turn => roll(7, turn)).count(rolled => rolled < certain / 10)
  expect 900 < hits < 1100
}
