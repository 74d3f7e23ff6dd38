// The knot that a family treads when it's whole again. Each bird walks one wave around the center,
// and together the waves close into a round braid of three strands.
import math { tau }
import shading { Vec2, direction, sin }
import ./bird { Bird, second }
import ./luck
import ./spot { Spot }

// These are in meters.
pub const radius: F32 = 1.8
pub const swing: F32 = 0.5
const roost_radius: F32 = 0.7

pub const weaving_time = 10 * second

// Where and when a family came together.
pub data Home { at: Spot, since: Int }

// The point that a bird reaches, measured from the center, as `progress` goes from 0 to 1.
pub fn strand(rank: Int, family_size: Int, progress: F32) -> Vec2 {
  angle = (F32(rank) + progress * 3) * tau / F32(family_size)
  direction(angle) * (radius + swing * sin(progress * tau))
}

// The birds weave, and then roost in a ring. Now and then one of them steps out to feed.
pub fn Home.goal(self, bird: Bird, now: Int) -> Vec2 {
  (age, size) = (now - @since, bird.clues.size)
  if age < weaving_time {
    return @at.meters() + strand(bird.rank, size, F32(age) / F32(weaving_time))
  }

  whim = luck.fraction(:feeding, bird.quirk, (now +% bird.quirk) / (5 * second))
  place = direction(F32(bird.rank + 3) * tau / F32(size))
  if whim > 0.15 { return @at.meters() + place * roost_radius }
  @at.meters() + place.rotate(direction(whim * 8 - 0.6)) * (radius + 0.3)
}

test "each strand ends where another begins" {
  size = each(4..=8)
  for rank in 0..size {
    expect (strand(rank, size, 1) - strand((rank + 3) % size, size, 0)).length() < 0.001
  }
}

expect (radius + swing) * F32(spot.meter) < F32(bird.huddle)
