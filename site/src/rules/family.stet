// A family of quail. Other modules can only change one by `step` and `flush`, so the rules here
// hold whatever they do.
import ./bird { Bird, Clue, Flight, huddle, second }
import ./choice
import ./fog { Fog }
import ./knot { Home }
import ./senses { Prowler }
import ./spot { Spot }

pub const largest = 8
pub type FamilySize = Int where 4 <= it <= largest

// A family searches for as long as it has no `home`.
pub type Family {
  pub readonly birds: List<Bird>,
  pub readonly home: Home?,
  pub readonly now: Int = 0,
}
  // Each member has its own rank, and has exactly one clue for each member.
  claim every rank, member in @birds { member.rank == rank and member.clues.size == @birds.size }
  claim every member in @birds {
    every clue in member.clues { clue.when <= @now }
  }
  // Whenever a family isn't searching, every one of its members is there.
  claim if @home is some(home) {
    every member in @birds { is_present(member, home.at) }
  }

fn is_present(member: Bird, at: Spot) -> Bool {
  claim result == (member.act is not :fly(_) and at.distance_squared(member.at) <= 250 * 250)

  not member.is_flying() and at.is_within(huddle, member.at)
}

// A family that has long been together at this spot.
pub fn Family.new(size: FamilySize, at: Spot, seed: Int) -> Family {
  claim result.birds.size == size
  claim every member in result.birds {
    every rank, clue in member.clues { clue.at == result.birds[rank].at }
  }

  clues = List.filled(size, Clue { at, when: 0, sense: :seen })
  birds =
    List.filled_by(size, rank => Bird { rank, quirk: seed *% largest +% rank, nest: at, at, clues })
  Family { birds, home: Home { at, since: -60 * second } }
}

// One tick has passed, and each bird knows of its relatives and of the fox just what it has seen or
// heard in this fog, or else what it knew before.
pub spec fn has_sensed(before: Family, after: Family, fog: Fog, fox: Prowler) -> Bool {
  after.birds.size == before.birds.size
    and after.now == before.now + 1
    and every rank, member in after.birds {
      (earlier, sight) = (before.birds[rank], fog.sight_from(member.at))
      senses.is_honest_news_of_fox(earlier.fox, member, fox, sight, after.now)
        and every other, relative in after.birds {
          senses.is_honest_news(
            earlier.clues[other],
            member.clues[other],
            member,
            relative,
            sight,
            after.now,
          )
        }
    }
}

// All that a tick does to a bird, apart from the news that it brings.
pub spec fn does_as_it_chose(before: Bird, after: Bird, home: Home?, now: Int) -> Bool {
  done = Bird { ..after, clues: before.clues, fox: before.fox }
  if before.act is :fly(flight) {
    return after.is_flying() == (now + 1 < flight.lands) and done == fly_on(before, flight, now + 1)
  }

  match choice.choose(before, home, now) {
    :call => done == Bird { ..before, act: :call, called_at: now }
    :answer => done == Bird { ..before, act: :answer, called_at: now }
    :walk(to) => if home is some(known) and known.at.distance_squared(to) > 250 * 250 {
      done == Bird { ..before, act: :keep_still }
    } else {
      done == Bird { ..before, act: :walk, at: to }
    }
    :keep_still => done == Bird { ..before, act: :keep_still }
  }
}

spec fn all_see_each_other(birds: [Bird], now: Int) -> Bool {
  every member in birds {
    every rank, relative in birds {
      member.clues.get(rank) == Clue { at: relative.at, when: now, sense: :seen }
    }
  }
}

// One tick: each bird acts on what it knew, then looks and listens, and then counts heads.
pub fn Family.step(edit self, fog: Fog, fox: Prowler) {
  claim has_sensed(old self, self, fog, fox)

  // A bird does what it chose, and it chooses without being shown any other bird.
  claim every rank, member in old @birds {
    does_as_it_chose(member, @birds[rank], old @home, old @now)
  }

  // In particular, a bird on the ground calls exactly when `choose` says so.
  claim every rank, member in old @birds {
    @birds[rank].is_calling()
      == (not member.is_flying() and choice.choose(member, old @home, old @now) is :call | :answer)
  }

  // A home gives no place away. When it's made, every bird is looking at all the others, one of
  // which stands on it. After that it never moves.
  claim if old @home is not none { @home == old @home }
  claim if old @home is none and @home is some(home) {
    home.since == @now
      and all_see_each_other(@birds, @now)
      and any counter in @birds { counter.at == home.at }
  }

  // No family goes on searching once all of it stands around one bird, in sight of each other.
  claim if @home is none and all_see_each_other(@birds, @now) {
    every member in @birds {
      any relative in @birds { not is_present(relative, member.at) }
    }
  }

  (now, home) = (@now + 1, @home)
  moved = @birds.map(member => act(member, home, @now))
  birds = moved.map(member => perceive(member, moved, fog, fox, now))
  self = Family { birds, home: if home is none { call_the_roll(birds, now) } else { home }, now }
}

fn act(member: Bird, home: Home?, now: Int) -> Bird {
  claim result.rank == member.rank and result.clues == member.clues
  claim if home is some(known) and is_present(member, known.at) { is_present(result, known.at) }
  claim does_as_it_chose(member, result, home, now)

  if member.act is :fly(flight) { return fly_on(member, flight, now + 1) }
  match choice.choose(member, home, now) {
    :call => Bird { ..member, act: :call, called_at: now }
    :answer => Bird { ..member, act: :answer, called_at: now }
    :walk(to) if may_walk(to, home) => Bird { ..member, act: :walk, at: to }
    else => Bird { ..member, act: :keep_still }
  }
}

// A bird that has found its family never strays from it.
fn may_walk(to: Spot, home: Home?) -> Bool {
  if home is some(known) { known.at.is_within(huddle, to) } else { true }
}

// A quail bursts up fast, and then glides to a stop.
fn fly_on(member: Bird, flight: Flight, now: Int) -> Bird {
  if now >= flight.lands {
    return Bird { ..member, at: flight.to, act: :keep_still, landed_at: now }
  }

  left = F32(flight.lands - now) / F32(flight.lands - flight.took_off)
  Bird {
    ..member,
    at: Spot.from_meters(flight.to.meters().mix(flight.from.meters(), left.pow(1.6))),
  }
}

fn perceive(member: Bird, family: [Bird], fog: Fog, fox: Prowler, now: Int) -> Bird {
  sight = fog.sight_from(member.at)
  clues = List.filled_by(
    family.size,
    rank => senses.news_of(family[rank], member, member.clues[rank], sight, now),
  )
  Bird { ..member, clues, fox: senses.news_of_fox(fox, member, sight, now) }
}

// What a bird sees is really there, and no fog hides a relative that's beside it.
spec fn trusts_its_eyes(member: Bird, clue: Clue, relative: Bird, now: Int) -> Bool {
  are_down = not member.is_flying() and not relative.is_flying()
  if clue.is_in_sight(now) {
    are_down and clue.at == relative.at
  } else {
    not (are_down and member.at.is_within(huddle, relative.at))
  }
}

// The search ends when some bird counts the whole family beside it, and none of them has to take
// its word for that. In thick fog, two birds on either side of it may not see each other yet.
fn call_the_roll(birds: [Bird], now: Int) -> Home? {
  proved require every rank, member in birds {
    member.rank == rank and member.clues.size == birds.size
  }

  proved require every member in birds {
    every other, relative in birds { trusts_its_eyes(member, member.clues[other], relative, now) }
  }

  claim if result is some(home) {
    home.since == now
      and (every member in birds { is_present(member, home.at) })
      and all_see_each_other(birds, now)
      and any member in birds { member.at == home.at }
  }

  claim if result is none and all_see_each_other(birds, now) {
    every member in birds {
      any relative in birds { not is_present(relative, member.at) }
    }
  }

  counter = try birds.first_where(member => member.head_count(now) == birds.size)
  if not birds.all(member => member.clues.all(clue => clue.is_in_sight(now))) { return none }
  Home { at: counter.at, since: now }
}

// Sends a bird into the air. It tells nobody where it's going, and the family has to search again.
pub fn Family.flush(edit self, rank: Size, to: Spot) {
  require rank < @birds.size
  claim @birds.size == old @birds.size and @now == old @now and @home is none
  claim @birds[rank].act is :fly(flight) and flight.lands >= @now + second
  claim every other, member in old @birds {
    @birds[other] == if other == rank { Bird { ..member, act: @birds[rank].act } } else { member }
  }

  from = @birds[rank].at
  lands = @now + second + (from.meters() - to.meters()).length().to_int_clamped(0, 100)
  @home = none
  @birds[rank].act = :fly(Flight { from, to, took_off: @now, lands })
}
