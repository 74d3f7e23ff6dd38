// What may happen to a family between two moments. The field claims these of each of its families,
// which carries the rules of one family over to the whole meadow.
import ./bird { Bird, second }
import ./family { Family }
import ./fog { Fog }
import ./senses { Prowler }

// Some of the family may have taken off, and nothing else has happened to it. If it was together
// then all of it took off, so no bird is left behind to wonder why it has lost its home.
pub spec fn is_only_flushed(before: Family, after: Family) -> Bool {
  after.birds.size == before.birds.size
    and after.now == before.now
    and every rank, member in after.birds {
      (member == before.birds[rank] and after.home == before.home)
        or has_taken_off(before.birds[rank], member, after.now)
    }
}

pub spec fn has_taken_off(before: Bird, after: Bird, now: Int) -> Bool {
  after == Bird { ..before, act: after.act }
    and after.act is :fly(flight)
    and flight.lands >= now + second
}

// The family has lived through one tick in this fog and with this fox. Each bird has learned only
// what it sensed, and has done what it chose unless it's in the air. If the family had a home then
// it has the same one, or else all of it is in the air.
pub spec fn has_lived(before: Family, after: Family, fog: Fog, fox: Prowler) -> Bool {
  family.has_sensed(before, after, fog, fox) and every rank, member in after.birds {
    member.is_flying()
      or (family.does_as_it_chose(before.birds[rank], member, before.home, before.now)
        and (before.home is none or after.home == before.home))
  }
}

pub proof fn a_flush_teaches_nothing(
  before: Family,
  flushed: Family,
  after: Family,
  fog: Fog,
  fox: Prowler,
) {
  require is_only_flushed(before, flushed) and has_lived(flushed, after, fog, fox)
  claim has_lived(before, after, fog, fox)
}
