// Dice with no state, so that a bird's choice is a plain function of what it knows.
import shading

pub const certain = 10_000

// A probability, in ten-thousandths.
pub type Chance = Int where 0 <= it <= certain

// Something happens when a roll is below its Chance.
pub type Roll = Int where 0 <= it < certain

// Each thing that's left to luck has a die of its own. If two shared one, they'd rise and fall
// together: a bird might only call at the moments when it had guessed the fox nearest.
pub type Die =
  | call
  | ear_across
  | ear_down
  | lying_low
  | casting_about
  | meander
  | feeding
  | flight_distance
  | flight_heading
  | nest_across
  | nest_down
  | family_size
  | first_facing

// The same die, seed and turn always give the same roll.
pub fn roll(die: Die, seed: Int, turn: Int = 0) -> Roll {
  (fraction(die, seed, turn) * F32(certain)).to_int_clamped(0, certain - 1)
}

// The same as a number that's at least 0 and less than 1.
pub fn fraction(die: Die, seed: Int, turn: Int = 0) -> F32 {
  shading.random(throw(die, seed, turn))
}

fn throw(die: Die, seed: Int, turn: Int) -> Int {
  // Whatever their seeds and turns, two dice never make the same throw.
  claim result.floor_mod(16) == Int(die)

  (seed *% 1_000_003 +% turn *% 7919) *% 16 +% Int(die)
}

test "a one in ten chance comes up about one time in ten" {
  hits = List.filled_by(10_000, turn => roll(:call, 7, turn)).count(rolled => rolled < certain / 10)
  expect 900 < hits < 1100
}

test "a low roll of one die says nothing about another" {
  (one, other) = (each(Die.all), each(Die.all))
  both = List
    .filled_by(4000, turn => max(fraction(one, 7, turn), fraction(other, 7, turn)))
    .count(higher => higher < 0.25)
  expect one == other or 180 < both < 320
}
