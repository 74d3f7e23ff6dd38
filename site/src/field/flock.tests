const far_fox = Prowler { at: Spot { x: 0, y: 0 } }

fn run(edit flock: Flock, ticks: Int) {
  mist = Fog()
  for _ in 0..ticks { flock.step(mist, far_fox) }
}

test "panic spreads outward, until the whole field is searching" {
  var flock = Flock(1)
  expect flock.together_count() == 240

  flock.raise_alarm(Vec2.zero())
  run(edit flock, 2 * second)
  expect flock.families[0].home is none and flock.families[239].home is not none
  run(edit flock, 12 * second)
  expect flock.together_count() == 0
}

test "flushing again and again doesn't keep the panic from crossing the field" {
  var flock = Flock(1)
  for _ in 0..14 {
    flock.raise_alarm(Vec2.zero())
    run(edit flock, second)
  }

  expect flock.families[239].home is none
}

test "a family that's together rises as one, and its neighbors stay down" {
  var flock = Flock(1)
  run(edit flock, 2 * second)
  at = flock.families[50].birds[0].at
  expect flock.startle(at, 10).size == flock.families[50].birds.size
  expect flock.families[50].birds.all(member => member.is_flying())
  expect flock.together_count() == 239

  // Those that are in the air already can't be flushed again.
  expect flock.startle(at, 10).is_empty()
}

test "a lost bird is flushed alone" {
  var flock = Flock(1)
  _ = flock.startle(flock.families[50].birds[0].at, 10)
  run(edit flock, 5 * second)
  _ = flock.startle(flock.families[50].birds[1].at, 10)
  expect flock.families[50].birds.filter(member => member.is_flying()).map(b => b.rank) == [1]
}

test "left in peace, every family in the field comes together again" {
  set_time_limit(2m)
  var flock = Flock(1)
  flock.raise_alarm(meadow_meters / 2)
  run(edit flock, 90 * second)
  expect flock.together_count() > 120
  run(edit flock, 270 * second)
  expect flock.together_count() == 240
}

test "every family comes together again after twenty flushes in a row" {
  set_time_limit(2m)
  var flock = Flock(1)
  for _ in 0..20 {
    flock.raise_alarm(meadow_meters / 2)
    run(edit flock, 8 * second)
  }

  run(edit flock, 480 * second)
  expect flock.together_count() == 240
}

expect (rebound(-6, 100), rebound(50, 100), rebound(106, 100)) == (14, 50, 86)

// A flock for a hunt's cases. The first family has six birds, and the rest are out of the way.
pub fn with_one_family_at(nest: Spot) -> Flock {
  var flock = Flock {
    families: List.filled_by(family_count, id => Family(4, Spot { x: 23_000, y: 15_000 }, id)),
  }

  flock.families[0] = Family(6, nest, 0)
  flock
}

// Sends the first family's eldest off by itself. It will wait a long time where it lands.
pub fn send_eldest(edit flock: Flock, to: Spot) { flock.families[0].flush(0, to) }
