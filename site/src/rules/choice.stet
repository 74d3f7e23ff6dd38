// At each tick, a bird chooses whether to call, answer, walk or keep still.
import shading { Vec2, direction, saturate, sin }
import ./bird { Bird, Clue, second }
import ./caution
import ./knot { Home }
import ./luck { Chance }
import ./search
import ./spot { Spot }

pub type Choice = call | answer | walk(Spot) | keep_still

// How far a bird walks in a tick, in meters.
const pace: F32 = 0.13

// A call takes this long, and the bird stands still for it.
pub const call_time = second

// `home` is none while the family is searching.
pub fn choose(bird: Bird, home: Home?, now: Int) -> Choice {
  is_asked = home is none and has_been_asked(bird, now)
  chance = caution.willingness(urge(bird, home, is_asked, now), bird.at, bird.known_fox(now))
  if luck.roll(:call, bird.quirk, now) < chance {
    return if is_asked { :answer } else { :call }
  }

  if next_step(bird, home, now) is some(to) { :walk(to) } else { :keep_still }
}

// If a bird would call or answer with the fox near, then it also would with the fox farther off, or
// if it knew of no fox at all.
pub proof fn a_nearer_fox_never_draws_a_call(bird: Bird, other: Clue?, home: Home?, now: Int) {
  spec unworried = Bird { ..bird, fox: other }

  require if unworried.known_fox(now) is some(far) {
    bird.known_fox(now) is some(near)
      and bird.at.distance_squared(near) <= bird.at.distance_squared(far)
  }

  claim if choose(bird, home, now) is :call | :answer
      and choose(unworried, home, now) returns chosen {
    chosen is :call | :answer
  }
}

// No bird gives itself away to a fox that it knows to be on top of it.
pub proof fn silent_beside_the_fox(bird: Bird, fox: Spot, home: Home?, now: Int) {
  require bird.known_fox(now) == fox and bird.at.is_within(6 * spot.meter, fox)
  claim choose(bird, home, now) is not :call | :answer
}

// Whether a hidden relative called a moment ago, and has had time to finish.
fn has_been_asked(bird: Bird, now: Int) -> Bool {
  bird.clues.any(clue => clue.sense == :heard and call_time <= now - clue.when < 2 * call_time)
}

// How much the bird wants to call at this tick, before it thinks of the fox. The eldest calls most,
// because the others gather to it. A reunion is greeted, and after that the birds only murmur.
fn urge(bird: Bird, home: Home?, is_asked: Bool, now: Int) -> Chance {
  if now - bird.called_at < 5 * second or search.is_shaken(bird, now) { return 0 }
  if home is some(known) {
    return if now - known.since < second and bird.rank < 2 { 3000 } else { 12 }
  }

  // The eldest is quick to speak up after a flush.
  if bird.rank == 0 and bird.called_at < bird.landed_at { return 250 }

  match bird.clues.find_where(clue => clue.is_in_sight(now)) {
    some(0) if bird.rank == 0 => if is_asked { 400 } else { 70 }
    some(leader) if leader < bird.rank => 4
    else => if is_asked { 110 } else { 22 }
  }
}

fn next_step(bird: Bird, home: Home?, now: Int) -> Spot? {
  if now - bird.called_at < call_time { return none }
  here = bird.at.meters()
  goal = if home is some(known) { known.goal(bird, now) } else { try search.goal(bird, now) }
  distance = (goal - here).length()
  if distance < 0.05 { return none }

  heading = ((goal - here) / distance).rotate(meander(bird, distance, now))
  Spot.from_meters(here + heading * min(distance, pace))
}

// A quail weaves between the tussocks, and only goes straight for the last few steps.
fn meander(bird: Bird, distance: F32, now: Int) -> Vec2 {
  phase = F32(now.floor_mod(10_000)) * 0.1 + luck.fraction(:meander, bird.quirk) * 60
  direction((sin(phase * 1.3) * 0.5 + sin(phase * 0.47) * 0.4) * saturate(distance / 3 - 0.7))
}
