// Where a lost bird goes. Nothing here can look at another bird, so it steers by its clues alone.
//
// Two birds that each ran to where the other had called would only swap places. So the young go to
// their elders, and the elders mostly wait.
import math { tau }
import shading { Vec2, direction }
import ./bird { Bird, Clue, second }
import ./luck
import ./spot { meter }

const freezing_reach = 5 * meter
const fleeing_reach = 9 * meter
const patience = 15 * second
const longest_silence = 120 * second

// The place that the bird heads for, in meters, or none if it keeps still.
pub fn goal(bird: Bird, now: Int) -> Vec2? {
  if is_shaken(bird, now) { return none }
  if bird.known_fox(now) is some(fox) and bird.at.is_within(fleeing_reach, fox) {
    if bird.at.is_within(freezing_reach, fox) { return none }
    return bird.at.meters() * 2 - fox.meters()
  }

  if elders(bird).first_where(clue => clue.is_in_sight(now)) is some(leader) {
    return leader.at.meters() + direction(F32(bird.rank) * 2.4) * 1.2
  }

  if clue_to_follow(bird, now) is some(clue) { return clue.at.meters() }
  cast_about(bird, now)
}

// A bird that has just landed lies low for a while, and some lie low for longer than others.
pub fn is_shaken(bird: Bird, now: Int) -> Bool {
  now - bird.landed_at < second + luck.roll(:lying_low, bird.quirk, bird.landed_at) % (7 * second)
}

fn elders(bird: Bird) -> [Clue] { bird.clues[..bird.rank] }

// A bird goes a long way on an elder's clue, and a few steps on another's.
fn clue_to_follow(bird: Bird, now: Int) -> Clue? {
  if elders(bird).first_where(clue => is_warm(clue, bird, now, 5 * second)) is some(clue) {
    return clue
  }

  bird.clues.first_where(clue => is_warm(clue, bird, now, 3 * second / 2))
}

// Whatever a bird knew before it was flushed is out of date, since the others flew too.
fn is_warm(clue: Clue, bird: Bird, now: Int, lasts: Int) -> Bool {
  not clue.is_in_sight(now) and clue.when > bird.landed_at and now - clue.when < lasts
}

// When there's been no news for a long time, a bird circles a relative's last known place, and its
// circles widen as that clue ages. The young look for an elder. The eldest waits longer, and then
// looks for whoever has been missing longest.
//
// After several flushes, two birds' last clues can be far out of earshot of each other. So in the
// end each goes back to the nest, which is the one place that they're sure to agree on.
fn cast_about(bird: Bird, now: Int) -> Vec2? {
  sought = elders(bird).max_by(clue => clue.when) else try bird.clues.min_by(clue => clue.when)
  silence = now - max(sought.when, bird.landed_at)
  if silence > longest_silence { return bird.nest.meters() }

  is_resting = (now +% bird.quirk).floor_mod(8 * second) < 3 * second
  if silence < (if bird.rank == 0 { 3 * patience } else { patience }) or is_resting { return none }

  radius = F32(silence) / F32(6 * second)
  bearing = luck.fraction(:casting_about, bird.quirk, silence / patience) * tau
  sought.at.meters() + direction(bearing) * radius
}
