// All of the meadow's families, and what sends them into the air.
import math { tau }
import shading { Vec2, direction, vec2 }
import ../rules/bird { Bird, second }
import ../rules/family { Family, FamilySize }
import ../rules/fog { Fog }
import ../rules/history { has_lived, has_taken_off, is_only_flushed }
import ../rules/luck
import ../rules/senses { Prowler }
import ../rules/spot { Spot, meadow_meters }

const columns = 20
const rows = 12
pub const family_count = columns * rows

// Panic crosses the field at this many meters a second.
const panic_speed: F32 = 22

// A family that will take fright at the tick that's `due`.
data Alarm { family: Size, due: Int }

pub type Flock { pub readonly families: List<Family>, alarms: List<Alarm> = [], now: Int = 0 }
  claim @families.size == family_count

// The families begin at roost, spread loosely over the meadow.
pub fn Flock.new(seed: Int) -> Flock {
  families = List.filled_by(family_count, id => {
    own_seed = seed * family_count + id
    plot = vec2(F32(id % columns), F32(id / columns))
    jitter = vec2(luck.fraction(:nest_across, own_seed), luck.fraction(:nest_down, own_seed))
    at = (plot + jitter * 0.6 + 0.2) / vec2(F32(columns), F32(rows)) * meadow_meters
    Family(FamilySize(4 + luck.roll(:family_size, own_seed) % 5), Spot.from_meters(at), own_seed)
  })

  Flock { families }
}

pub fn Flock.step(edit self, fog: Fog, fox: Prowler) {
  claim every id, covey in @families { has_lived((old @families)[id], covey, fog, fox) }

  @now += 1
  for alarm in @alarms {
    invariant every id, covey in @families { is_only_flushed((old @families)[id], covey) }

    if alarm.due <= @now { scatter(edit @families[alarm.family], _ => true) }
  }

  now = @now
  @alarms.retain(alarm => alarm.due > now)
  spec flushed = @families
  for edit covey in @families { covey.step(fog, fox) }
  prove every id, covey in @families { has_lived(flushed[id], covey, fog, fox) }
  prove every id, covey in @families { has_lived((old @families)[id], covey, fog, fox) } by {
    history.a_flush_teaches_nothing((old @families)[id], flushed[id], covey, fog, fox)
  }
}

// Flushes every family, in a wave that spreads from one place.
pub fn Flock.raise_alarm(edit self, from: Vec2) {
  claim @families == old @families

  // No family is left out, and none is let off an alarm that was already on its way.
  claim every id in 0..family_count {
    any alarm in @alarms { alarm.family == id }
  }

  claim every alarm in old @alarms { @alarms.has(alarm) }

  @alarms += List.filled_by(@families.size, id => {
    distance = (@families[id].birds[0].at.meters() - from).length()
    Alarm { family: id, due: @now + (distance / panic_speed * F32(second)).to_int_clamped(0, 999) }
  })
}

// Flushes the birds that are near a place, and returns where each one rose from.
pub fn Flock.startle(edit self, center: Spot, reach: Int) -> List<Vec2> {
  claim every id, covey in @families { is_only_flushed((old @families)[id], covey) }
  claim every id, covey in @families {
    are_near_birds_up((old @families)[id], covey, center, reach)
  }

  var risen = List<Vec2>()
  for edit covey in @families { risen.append(startle_family(edit covey, center, reach)) }
  risen
}

fn startle_family(edit covey: Family, center: Spot, reach: Int) -> List<Vec2> {
  claim is_only_flushed(old covey, covey) and are_near_birds_up(old covey, covey, center, reach)

  if not covey.birds.any(member => center.is_within(reach, member.at)) { return [] }
  scatter(edit covey, member => center.is_within(reach, member.at))
}

// Of a family that was searching, just the birds that were within reach have joined those in the
// air.
spec fn are_near_birds_up(before: Family, after: Family, center: Spot, reach: Int) -> Bool {
  before.home is not none or every rank, member in before.birds {
    after.birds[rank].is_flying() == (member.is_flying() or center.is_within(reach, member.at))
  }
}

// A family that's together all goes up at once.
fn scatter(edit covey: Family, is_frightened: pure fn(Bird) -> Bool) -> ignorable List<Vec2> {
  claim is_only_flushed(old covey, covey)
  claim if (old covey).home is none {
    every rank, member in (old covey).birds {
      covey.birds[rank].is_flying() == (member.is_flying() or is_frightened(member))
    }
  }

  is_together = covey.home is not none
  var risen = List<Vec2>()
  for rank in 0..covey.birds.size {
    invariant is_together or covey.home is none
    invariant every other, relative in covey.birds {
      earlier = (old covey).birds[other]
      (other < rank and has_taken_off(earlier, relative, covey.now))
        or (relative == earlier and not (other < rank and is_together))
    }

    invariant every other in 0..rank {
      earlier = (old covey).birds[other]
      is_together
        or covey.birds[other].is_flying() == (earlier.is_flying() or is_frightened(earlier))
    }

    member = covey.birds[rank]
    if member.is_flying() or not (is_together or is_frightened(member)) { continue }
    risen.push(member.at.meters())
    covey.flush(rank, landing_place(member, covey.now))
  }

  risen
}

// A bird flies off in any direction, except that it turns back from the meadow's edge.
fn landing_place(member: Bird, now: Int) -> Spot {
  distance = 9 + luck.fraction(:flight_distance, member.quirk, now) * 20
  heading = direction(luck.fraction(:flight_heading, member.quirk, now) * tau)
  aim = member.at.meters() + heading * distance
  Spot.from_meters(vec2(rebound(aim.x, meadow_meters.x), rebound(aim.y, meadow_meters.y)))
}

fn rebound(place: F32, extent: F32) -> F32 {
  (low, high) = (F32(4), extent - 4)
  if place < low { 2 * low - place } else if place > high { 2 * high - place } else { place }
}

pub fn Flock.together_count(self) -> Size { @families.count(covey => covey.home is not none) }
