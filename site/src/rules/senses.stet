// The only way that a bird learns anything: by sight or by ear.
import ./bird { Bird, Clue }
import ./fog { Sight }
import ./luck
import ./spot { Spot, meter }

pub const earshot = 40 * meter

// An ear misplaces a call by up to this fraction of its distance, both across and down.
const vagueness = 8

// The fox as it really is. `noise` is how far its footsteps carry.
pub data Prowler { at: Spot, noise: Size = 0 }

// The rules below spell out their own limits, so that a slip in a constant can't change them too.

// A bird in flight is above the fog, where it neither senses its family nor is seen by them.
spec fn sees(bird: Bird, relative: Bird, sight: Sight) -> Bool {
  not bird.is_flying() and not relative.is_flying() and bird.at.is_within(sight, relative.at)
}

spec fn hears(bird: Bird, relative: Bird) -> Bool {
  not bird.is_flying() and relative.is_calling() and bird.at.is_within(4000, relative.at)
}

spec fn is_fair_guess(guess: Spot, ear: Spot, voice: Spot) -> Bool {
  blocks = (voice.x - ear.x).abs() + (voice.y - ear.y).abs()
  (guess.x - voice.x).abs() * 8 <= blocks and (guess.y - voice.y).abs() * 8 <= blocks
}

// The rule of knowledge. A sighting is exact, a call gives a guess, and otherwise the bird knows
// just what it knew before, wherever the relative has gone.
pub spec fn is_honest_news(
  before: Clue,
  after: Clue,
  bird: Bird,
  relative: Bird,
  sight: Sight,
  now: Int,
) -> Bool {
  if sees(bird, relative, sight) {
    after == Clue { at: relative.at, when: now, sense: :seen }
  } else if hears(bird, relative) {
    after.sense == :heard and after.when == now and is_fair_guess(after.at, bird.at, relative.at)
  } else {
    after == before
  }
}

// The same rule for the fox, which is heard from as far as its footsteps carry.
pub spec fn is_honest_news_of_fox(
  before: Clue?,
  bird: Bird,
  fox: Prowler,
  sight: Sight,
  now: Int,
) -> Bool {
  if bird.at.is_within(sight + sight / 2, fox.at) {
    bird.fox == Clue { at: fox.at, when: now, sense: :seen }
  } else if bird.at.is_within(fox.noise, fox.at) {
    bird.fox is some(clue)
      and clue.sense == :heard
      and clue.when == now
      and is_fair_guess(clue.at, bird.at, fox.at)
  } else {
    bird.fox == before
  }
}

// What the bird knows of a relative once it has looked and listened.
pub fn news_of(relative: Bird, bird: Bird, known: Clue, sight: Sight, now: Int) -> Clue {
  claim is_honest_news(known, result, bird, relative, sight, now)

  if bird.is_flying() or relative.is_flying() { return known }
  if bird.at.is_within(sight, relative.at) {
    return Clue { at: relative.at, when: now, sense: :seen }
  }

  if relative.is_calling() and bird.at.is_within(earshot, relative.at) {
    at = place_by_ear(relative.at, bird.at, bird.quirk +% relative.quirk *% 31, now)
    return Clue { at, when: now, sense: :heard }
  }

  known
}

fn place_by_ear(voice: Spot, ear: Spot, seed: Int, now: Int) -> Spot {
  claim is_fair_guess(result, ear, voice)

  blur = ((voice.x - ear.x).abs() + (voice.y - ear.y).abs()) / vagueness
  across = luck.roll(:ear_across, seed, now) % (2 * blur + 1) - blur
  down = luck.roll(:ear_down, seed, now) % (2 * blur + 1) - blur
  Spot.nearest(voice.x + across, voice.y + down)
}

// A fox is larger than a quail, so it shows through the fog from half as far again.
pub fn news_of_fox(fox: Prowler, bird: Bird, sight: Sight, now: Int) -> Clue? {
  claim is_honest_news_of_fox(bird.fox, Bird { ..bird, fox: result }, fox, sight, now)

  if bird.at.is_within(sight * 3 / 2, fox.at) {
    Clue { at: fox.at, when: now, sense: :seen }
  } else if bird.at.is_within(fox.noise, fox.at) {
    Clue { at: place_by_ear(fox.at, bird.at, bird.quirk, now), when: now, sense: :heard }
  } else {
    bird.fox
  }
}
