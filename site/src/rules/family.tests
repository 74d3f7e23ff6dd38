import math
import random
import shading
import ./spot { meter }
import ./weather { pea_soup }

const nest = Spot { x: 100 * meter, y: 80 * meter }
const far_fox = Prowler { at: Spot { x: 0, y: 0 } }

fn run(edit family: Family, ticks: Int) {
  mist = Fog()
  for _ in 0..ticks { family.step(mist, far_fox) }
}

fn beside_nest(east: Int, south: Int) -> Spot {
  Spot.nearest(nest.x + east * meter, nest.y + south * meter)
}

fn scattered(seed: Int) -> Family {
  var family = Family(5, nest, seed)
  for rank, place in [(-20, 0), (22, 5), (0, 25), (8, -19), (-12, -14)] {
    family.flush(rank, beside_nest(place.0, place.1))
  }

  family
}

test "a flushed bird lands where it was sent, and its family doesn't know where that is" {
  var family = Family(4, nest, 1)
  family.flush(3, beside_nest(30, 0))
  run(edit family, 4 * second)
  expect family.birds[3].at == beside_nest(30, 0) and not family.birds[3].is_flying()
  expect family.birds[0].clues[3] == Clue { at: nest, when: 0, sense: :seen }
}

test "a scattered family finds itself again, and then stays together" {
  var family = scattered(each(0..20))
  run(edit family, 10 * second)
  expect family.home is none

  run(edit family, 170 * second)
  home = family.home else panic("The family is still searching.")
  run(edit family, 20 * second)
  expect family.home == home
}

test "three birds of four go on searching, however often they hear the fourth" {
  var family = Family(4, nest, 1), heard = Set<Int>()
  for _ in 0..100 {
    // The eldest is kept away, by being flushed back to the same place.
    family.flush(0, beside_nest(35, 0))
    run(edit family, 9 * second)
    heard.add(family.birds[1].clues[0].when)
    expect family.home is none and family.birds[1].head_count(family.now) <= 3
    for rank in 1..4 { family.flush(rank, nest) }
  }

  expect heard.size > 4
}

test "moving a hidden, silent bird changes nothing that its family does until it's found" {
  var east = Family(4, nest, each(0..5)), west = copy east
  east.flush(0, beside_nest(60, 0))
  west.flush(0, beside_nest(-60, 10))
  run(edit east, 25 * second)
  run(edit west, 25 * second)
  expect east.birds[1..] == west.birds[1..]
}

test "wherever any one bird is hidden, the rest search for it in just the same way" {
  hidden = each(0..4)
  var east = Family(4, nest, each(0..3)), west = copy east, walks = [0; 4]
  mist = Fog()
  for _ in 0..30 {
    // The hidden bird is kept out of earshot, by being flushed back to the same place.
    east.flush(hidden, beside_nest(95, 0))
    west.flush(hidden, beside_nest(-95, 10))
    for _ in 0..12 * second {
      east.step(mist, far_fox)
      west.step(mist, far_fox)
      for rank, member in east.birds {
        if rank == hidden { continue }
        expect member == west.birds[rank]
        if member.act == :walk { walks[rank] += 1 }
      }
    }
  }

  // Each of the others did walk, so each had the chance to lean toward it.
  expect walks.count(steps => steps > 100) == 3
}

test "a bird goes on searching for a relative that it hasn't seen, though another sees them both" {
  var family = Family(4, Spot { x: 3000, y: 5000 }, 1)
  for rank, x in [5000, 4760, 5000, 5240] { family.flush(rank, Spot.nearest(x, 5000)) }
  mist = pea_soup()
  while family.birds.any(member => member.is_flying()) { family.step(mist, far_fox) }
  expect family.birds[0].head_count(family.now) == 4 and family.birds[1].clues[3].when == 0
  expect family.home is none

  for _ in 0..15 * second { family.step(mist, far_fox) }
  expect family.home is not none
}

test "the thickest fog doesn't keep a scattered family from finishing its search" {
  dice = each(0..20)
  var family = Family(largest, Spot { x: 5000, y: 5000 }, dice), rng = random.new(dice)
  for rank in 0..largest {
    family.flush(rank, Spot.nearest(3500 + rng.below(3000), 3500 + rng.below(3000)))
  }

  mist = pea_soup()
  for _ in 0..180 * second { family.step(mist, far_fox) }
  expect family.home is not none
}

test "a family that's flung far out of earshot meets again where it parted" {
  var family = Family(4, nest, each(0..5))
  for rank, place in [(-95, -75), (130, 70), (-90, 70), (120, -70)] {
    family.flush(rank, beside_nest(place.0, place.1))
  }

  run(edit family, 600 * second)
  expect family.home is not none
}

// This keeps clear of `far_fox`, since a bird beside a fox that never moves stays frozen.
fn anywhere(edit dice: random.Rng) -> Spot {
  Spot.nearest(spot.width - dice.below(spot.width - 10 * meter), dice.below(spot.height + 1))
}

// Birds that land together see each other, so each ends up with its own idea of where to look.
test "however a family has been split up and flung about, it meets within ten minutes" (seed: u16) {
  set_time_limit(2m)
  var dice = random.new(seed)
  var family = Family(FamilySize(4 + dice.below(5)), anywhere(edit dice), seed)
  for _ in 0..1 + dice.below(4) {
    places = [anywhere(edit dice), anywhere(edit dice), anywhere(edit dice)]
    for rank in 0..family.birds.size { family.flush(rank, places[dice.below(3)]) }
    run(edit family, 12 * second)
  }

  (mist, deadline) = (Fog(), family.now + 600 * second)
  while family.home is none and family.now < deadline { family.step(mist, far_fox) }
  expect family.home is not none
}

// The ticks at which the eldest calls, while a fox that it can hear stays this far north of it.
fn calls_with_fox(gap: Int?) -> List<Int> {
  var family = Family(4, nest, 1), ticks = List<Int>()
  mist = Fog()
  for _ in 0..600 * second {
    at = family.birds[0].at
    fox = gap.map(north => Prowler { at: Spot.nearest(at.x, at.y - north), noise: 60 * meter })
    family.step(mist, fox else far_fox)
    if family.birds[0].is_calling() { ticks.push(family.now) }
  }

  ticks
}

test "a bird calls as usual when it hears a distant fox, and never when it sees one close by" {
  usual = calls_with_fox(none)
  expect usual.size > 3
  expect calls_with_fox(each(25, 50) * meter) == usual
  expect calls_with_fox(5 * meter).is_empty()
}

// The proofs compare two beliefs under one roll of the dice, so they can't tell if the dice favor
// one of them. By ear the fox is misplaced afresh at each tick, and about half of the guesses are
// too near. Those should get less than half of the calls.
test "wherever the fox is heard, birds call no more often when they believe it nearer" {
  set_time_limit(2m)
  bearing = each(0..8)
  offset = shading.direction(F32(bearing) * math.tau / 8) * 13
  fox = Prowler { at: Spot.from_meters(nest.meters() + offset), noise: 16 * meter }
  var family = Family(largest, nest, bearing), calls = 0, when_nearer = 0
  mist = Fog()
  for _ in 0..2000 * second {
    before = copy family
    family.step(mist, fox)
    for rank, member in before.birds {
      if not family.birds[rank].is_calling() { continue }
      guess = member.known_fox(before.now) else continue
      calls += 1
      if member.at.distance_squared(guess) < member.at.distance_squared(fox.at) { when_nearer += 1 }
    }
  }

  // Fair dice stay within three standard deviations.
  expect calls > 60 and F64(when_nearer) < F64(calls) / 2.0 + 1.5 * F64(calls).sqrt()
}
