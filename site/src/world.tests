import random
import ./rules/spot { Spot }
import ./testing/playing { point_of, run, world_in_hunt }

test "the fox keeps going toward a held point, and stops soon after it's let go" {
  var world = World()
  start = world.field.fox.at()
  world.obey(:hold(vec2(0.5, 0.1)))
  run(edit world, 4s)
  expect world.field.fox.at().y < start.y - 20 and (world.field.fox.at().x - start.x).abs() < 3

  world.obey(:let_go)
  run(edit world, 7s)
  expect world.field.fox.speed < 0.2
}

test "a tap sends the fox to pounce on the place that was tapped" {
  var world = World()
  place = world.camera.place_under(vec2(0.2, 0.7))
  world.obey(:tap(vec2(0.2, 0.7)))
  run(edit world, 6s)
  expect (world.field.fox.at() - place).length() < 0.5
}

// Whether the fox gets to a place in 40 seconds, and does so before it goes back to hunting.
fn is_obeyed(edit world: World, place: Vec2) -> Bool {
  for _ in 0..400 {
    run(edit world, 100ms)
    if world.field.is_fox_wild() { return false }
    if (world.field.fox.at() - place).length() < 1.5 { return true }
  }

  false
}

test "a tap on a far corner of the meadow isn't forgotten on the way there" {
  var world = World()
  world.obey(:zoom(0.01))
  run(edit world, 2s)
  place = world.camera.place_under(vec2(0.95, 0.1))
  world.obey(:tap(vec2(0.95, 0.1)))
  expect is_obeyed(edit world, place)
}

test "wherever the fox is sent, it gets there, and only later goes back to hunting" {
  set_time_limit(2m)
  var world = World(), dice = random.new(each(0..4))
  world.obey(:zoom(0.01))
  run(edit world, 2s)
  for _ in 0..4 {
    point = vec2(F32(dice.float()), F32(dice.float())) * 0.98 + 0.01
    place = world.camera.place_under(point)
    world.obey(:hold(point))
    world.step()
    world.obey(:let_go)
    if dice.below(2) == 0 { world.obey(:tap(point)) }
    expect is_obeyed(edit world, place)
  }

  run(edit world, 14s)
  expect world.field.is_fox_wild()
}

test "the keys steer at a run or a creep, and the fox can pounce meanwhile" {
  var world = World()
  world.obey(:steer(vec2(-1, 0), false))
  run(edit world, 2s)
  expect world.field.fox.facing.x < -0.99 and world.field.fox.as_prowler().noise > 0

  world.obey(:steer(vec2(-1, 0), true))
  run(edit world, 2s)
  expect world.field.fox.speed > 2 and world.field.fox.as_prowler().noise == 0

  world.obey(:pounce)
  run(edit world, 300ms)
  expect world.field.fox.lift() > 0.9
}

test "Shift makes a fox that's led by the pointer creep" {
  var world = World()
  world.obey(:steer(vec2(0, 0), true))
  world.obey(:hold(vec2(0.9, 0.5)))
  run(edit world, 2s)
  expect world.field.fox.speed > 2 and world.field.fox.as_prowler().noise == 0
}

test "however the fox is sent, the birds hear it come unless Shift is down" {
  is_creeping = each(false, true)
  point = each(vec2(0.9, 0.5), vec2(0.1, 0.1))
  order: Input = each(:hold(point), :tap(point), :steer(point - 0.5, is_creeping))
  var world = World(), loudest = 0
  start = world.field.fox.at()
  world.obey(:steer(vec2(0, 0), is_creeping))
  world.obey(order)
  for _ in 0..20 {
    run(edit world, 100ms)
    loudest = max(loudest, world.field.fox.as_prowler().noise)
  }

  expect (world.field.fox.at() - start).length() > 2
  expect if is_creeping { loudest == 0 } else { loudest > 1400 }
}

test "a fox keeps the pace that it was sent at, whatever Shift does on the way" {
  is_sent_creeping = each(false, true)
  var world = world_in_hunt()
  world.obey(:steer(vec2(0, 0), is_sent_creeping))
  world.obey(:tap(point_of(world, world.field.fox.at() + vec2(28, 0))))
  run(edit world, 1s)
  world.obey(:steer(vec2(0, 0), not is_sent_creeping))
  run(edit world, 1s)
  (speed, noise) = (world.field.fox.speed, world.field.fox.as_prowler().noise)
  if is_sent_creeping {
    expect (speed - 2.2).abs() < 0.01 and noise == 0
  } else {
    expect (speed - 8).abs() < 0.01 and 1500 <= noise <= 1550
  }
}

test "Space leaps 6 m, and in mid-leap it aims from where the fox is then" {
  var world = world_in_hunt(), landings = List<Vec2>()
  (start, ahead) = (world.field.fox.at(), world.field.fox.facing)
  world.obey(:pounce)
  run(edit world, 250ms)
  world.obey(:pounce)
  for _ in 0..3 * 60 {
    was_leaping = world.field.fox.is_leaping()
    world.step()
    if was_leaping and not world.field.fox.is_leaping() { landings.push(world.field.fox.at()) }
  }

  [first, second] = landings else panic("It leaps twice.")
  expect (first - start - ahead * 6).length() < 0.01
  expect 2 <= (second - first).dot(ahead) and (second - first).length() <= 2.3
}

test "the fox stops as soon as the keys are let go" {
  var world = World()
  world.obey(:steer(vec2(0, 1), false))
  run(edit world, 2s)
  released = world.field.fox.at()
  world.obey(:steer(vec2(0, 0), false))
  run(edit world, 3s)
  expect (world.field.fox.at() - released).length() < 1.5
}

test "dragging rolls the fog the same way, and only holding doesn't" {
  var dragged = World(), held = World(), handless = World()
  behind = Spot.from_meters(held.camera.place_under(vec2(0.22, 0.15)))
  ahead = Spot.from_meters(held.camera.place_under(vec2(0.68, 0.15)))
  for k in 0..=40 {
    dragged.obey(:hold(vec2(0.2 + F32(k) * 0.01, 0.15)))
    held.obey(:hold(vec2(0.6, 0.15)))
    handless.field.command(:walk(handless.camera.place_under(vec2(0.6, 0.15)), sprint))
    dragged.step()
    held.step()
    handless.step()
  }

  // A hand that's only held adds nothing to the fox's own wake.
  expect held.field.gusts == handless.field.gusts
  run(edit dragged, 1s)
  run(edit held, 1s)
  expect dragged.field.fog.sight_from(behind) > held.field.fog.sight_from(behind) + 50
  expect dragged.field.fog.sight_from(ahead) < held.field.fog.sight_from(ahead) - 50
}

test "each request to follow a quail picks a lost bird nearby, from another family" {
  var world = World()
  run(edit world, 50s)
  var seen = Set<Size>()
  for _ in 0..5 {
    world.obey(:follow_quail)
    figure = world.followed_figure() else panic("No bird is followed.")
    expect not seen.has(figure.family) and world.field.flock.families[figure.family].home is none
    expect (figure.after.at - world.field.fox.at()).length() < 30
    revealed = world.field.figures.filter(other => world.reveals(other))
    expect revealed.has(figure)
      and revealed.all(
        other => other.family == figure.family and (other.after.at - figure.after.at).length() <= 7
      )
    seen.add(figure.family)
  }
}

test "the card and the picture show just the relatives that the followed bird can see" {
  var world = World(), visited = Set<Size>(), sightings = 0, hidden = 0
  run(edit world, 30s)
  for _ in 0..30 {
    world.obey(:follow_quail)
    run(edit world, 500ms)
    figure = world.followed_figure() else panic("No bird is followed.")
    birds = world.field.flock.families[figure.family].birds
    (watcher, now) = (birds[figure.rank], world.field.tick())
    page = world.status().diary else panic("It has a diary.")
    expect page
      == Diary(figure.family, watcher, world.field.flock.families[figure.family].home, now)

    sight = world.field.fog.sight_from(watcher.at)
    var shown: List<Size> = [figure.rank]
    for row, other in birds.filter(other => other.rank != figure.rank) {
      is_seen =
        not watcher.is_flying() and not other.is_flying() and watcher.at.is_within(sight, other.at)
      news = page.relatives[row].news
      expect (news == "here" or news.starts_with("in sight")) == is_seen
      if is_seen { shown.push(other.rank) }
    }

    revealed = world.field.figures.filter(other => world.reveals(other))
    expect revealed.map(other => (other.family, other.rank))
      == shown.sorted().map(rank => (figure.family, rank))
    visited.add(figure.rank)
    sightings += shown.size - 1
    hidden += birds.size - shown.size
  }

  expect visited.size > 2 and sightings > 5 and hidden > 5
}

// A drag can go far outside the window, so these points run from about -1.3 to 1.3.
fn input_of(kind: u8, x: i8, y: i8) -> Input {
  point = vec2(F32(x), F32(y)) / 100
  inputs: List<Input> = [
    :hold(point),
    :hold(point),
    :let_go,
    :call_off,
    :tap(point),
    :fresh_key,
    :steer(point.map(shading.sign), y > x),
    :pounce,
    :zoom(shading.exp(point.x * 3)),
    :flush,
    :follow_quail,
    :follow_fox,
    :start_hunt,
    :give_up,
    :lie_low_or_get_up,
  ]
  inputs[kind % 15]
}

test "whatever the viewer does, the fox stays in one piece and no bird is lost" {
  set_time_limit(2m)
  var world = World(), dice = random.new(each(0..4))
  population = world.field.figures.size
  for _ in 0..300 {
    world.obey(input_of(u8(dice.below(15)), i8(dice.below(255) - 127), i8(dice.below(255) - 127)))
    run(edit world, 100ms * dice.below(4))
    hunter = world.field.fox
    expect (hunter.spine[6] - hunter.at()).length() < 3.2
      and (hunter.facing.length() - 1).abs() < 0.01
    expect world.field.is_hunt_on() or not hunter.is_low
    expect world.status().together <= 240 and world.camera.view().top_left.is_finite()
  }

  expect world.field.flock.families.sum(covey => covey.birds.size) == population
}

test "a hunt leaves the followed quail, and for two minutes the fox stays where it stopped" {
  set_time_limit(2m)
  var world = World()
  run(edit world, 40s)
  world.obey(:follow_quail)
  expect world.status().diary is not none and world.status().together > 10
  world.obey(:start_hunt)
  expect world.status().diary is none
  run(edit world, 1s)
  stopped = world.field.fox.at()

  var untouched = copy world
  for second in 1..120 {
    expect world.field.is_hunt_on() and not world.status().is_fox_wild
    if second == 10 { expect world.status().together == 0 }
    for input in [Input.flush, :follow_quail, :start_hunt] { world.obey(input) }
    run(edit world, 1s)
    run(edit untouched, 1s)
  }

  expect not world.field.is_hunt_on() and world == untouched
  expect (world.field.fox.at() - stopped).length() < 0.01
}

test "a hunt stops a fox that's being led, until something is pressed afresh" {
  order: Input = each(:hold(vec2(0.9, 0.5)), :tap(vec2(1, 1)), :steer(vec2(1, 1), false))
  var world = World()
  world.obey(order)
  run(edit world, 1s)
  world.obey(:start_hunt)

  // A key repeats, and then one of the two is let go.
  if order is :steer(_, _) {
    world.obey(order)
    world.obey(:steer(vec2(0, 1), false))
  }

  run(edit world, 2s)
  expect world.field.fox.speed < 0.01
  if order is :steer(_, _) { world.obey(:fresh_key) }
  world.obey(order)
  run(edit world, 1s)
  expect world.field.fox.speed > 5
}

test "however a hunt ends, the meadow carries on, and the fox goes wild twelve seconds later" {
  set_time_limit(2m)
  gives_up = each(true, false)
  var world = world_in_hunt()
  run(edit world, 118s)
  world.obey(:fresh_key)
  world.obey(:steer(vec2(1, 0), true))
  run(edit world, 1.99s)
  expect world.field.is_hunt_on()

  birds = copy world.field.flock
  if gives_up { world.obey(:give_up) } else { world.step() }
  expect not world.field.is_hunt_on() and (world.field.hunt is none) == gives_up
  if gives_up { expect world.field.flock == birds }
  run(edit world, 11.9s)
  expect not world.status().is_fox_wild and world.status().together > 200
  run(edit world, 200ms)
  expect world.status().is_fox_wild
}

test "with no hunt on, there's no giving up or lying low" {
  var world = World()
  run(edit world, 20s)
  before = copy world
  world.obey(each(Input.give_up, Input.lie_low_or_get_up))
  expect world == before
}

fn lying_low() -> World {
  var world = world_in_hunt()
  world.obey(:lie_low_or_get_up)
  run(edit world, 15s)
  world
}

test "a fox that lies low blinds a bird without a move or a sound, and then creeps up to pounce" {
  var world = lying_low(), idle = lying_low()
  lair = world.field.fox.at()
  target = lair + vec2(0, -10)
  for _ in 0..3 {
    for k in 0..=30 {
      world.obey(:hold(point_of(world, target + vec2(F32(k) * 0.3 - 13, 0))))
      world.step()
      idle.step()
      expect world.field.fox.at() == lair and world.field.fox.as_prowler().noise == 0
    }

    world.obey(:let_go)
  }

  run(edit world, 1s)
  run(edit idle, 1s)
  there = Spot.from_meters(target)
  expect world.field.fog.sight_from(there) < idle.field.fog.sight_from(there) - 100
  expect world.field.fox.at() == lair and world.field.fox.crouch > 0.99

  prey = lair + vec2(-15, 0)
  point = point_of(world, prey)
  for input in [Input.hold(point), :let_go, :tap(point)] { world.obey(input) }

  // Rolling the fog on the way doesn't turn it aside.
  for k in 0..600 {
    if world.field.fox.is_leaping() { break }
    expect world.field.fox.is_low and world.field.fox.as_prowler().noise == 0
    world.obey(if k < 60 { :hold(vec2(F32(k) / 60, 0.1)) } else { :let_go })
    world.step()
  }

  expect world.field.fox.is_leaping() and not world.field.fox.is_low
  run(edit world, 700ms)
  expect (world.field.fox.at() - prey).length() < 0.5
}

test "the fox gets up at a second order, a steering key, a pounce or the end of the hunt" {
  set_time_limit(2m)
  order: Input? = each(:lie_low_or_get_up, :fresh_key, :pounce, :give_up, none)
  var world = lying_low()
  expect world.field.fox.is_low
  if order is some(input) { world.obey(input) } else { run(edit world, 104.9s) }
  run(edit world, 500ms)
  expect not world.field.fox.is_low and world.field.fox.crouch < 0.1
}

test "a running fox stops to lie low, and neither Shift nor a key that was already down gets it up" {
  var world = world_in_hunt()
  world.obey(:fresh_key)
  world.obey(:steer(vec2(1, 1), false))
  run(edit world, 1s)
  world.obey(:lie_low_or_get_up)
  for heading in [vec2(1, 1), vec2(1, 0), vec2(0, 0)] {
    world.obey(:steer(heading, false))
    world.obey(:steer(heading, true))
    run(edit world, 500ms)
  }

  expect world.field.fox.is_low and world.field.fox.speed < 0.01
}

test "a pointer that's held all the while that the fox lies low leads it again as it gets up" {
  var world = world_in_hunt()
  world.obey(:hold(vec2(0.9, 0.5)))
  world.obey(:lie_low_or_get_up)
  run(edit world, 1s)
  expect world.field.fox.speed < 0.01
  world.obey(:lie_low_or_get_up)
  run(edit world, 1s)
  expect world.field.fox.speed > 7
}

test "a fox that's told to lie low in mid-leap does so where it lands" {
  var world = world_in_hunt()
  world.obey(:pounce)
  run(edit world, 300ms)
  world.obey(:lie_low_or_get_up)
  run(edit world, 2s)
  expect world.field.fox.is_low and world.field.fox.crouch > 0.99
}

fn is_at_rest(world: World) -> Bool {
  world.field.fox.speed < 0.01 and world.field.fox.as_prowler().noise == 0
}

test "a drag that's let go beyond the meadow's edge leaves the fox at rest beside it" {
  set_time_limit(2m)
  point = each(vec2(0.5, 7.0 / 6), vec2(7.0 / 6, 0.5), vec2(-1.0 / 6, -1.0 / 6))
  var world = world_in_hunt()
  world.obey(:hold(point))
  run(edit world, 25s)
  world.obey(:let_go)
  for time in [5s, 60s] {
    run(edit world, time)
    at = world.field.fox.at()
    expect is_at_rest(world)
    if point.y > 1 { expect at.y > 158 }
    if point.x > 1 { expect at.x > 238 }
    if point.x < 0 { expect at.x < 2 and at.y < 2 }
  }
}

test "a steering key that's held against the meadow's edge keeps the fox running" {
  var world = World()
  world.obey(:steer(vec2(0, 1), false))
  run(edit world, 20s)
  expect world.field.fox.at().y == 159 and world.field.fox.speed > 7
}

test "in the middle of the meadow, a drag that's let go outside the window sends the fox there" {
  var world = world_in_hunt()
  place = world.camera.place_under(vec2(0.3, 7.0 / 6))
  world.obey(:hold(vec2(0.3, 7.0 / 6)))
  world.step()
  world.obey(:let_go)
  run(edit world, 12s)
  expect is_at_rest(world) and (world.field.fox.at() - place).length() < 1
}

// A tap can slip a little way out of the window, and a drag any way at all.
test "wherever the pointer is let go, at any zoom, the fox comes to rest as near as it can" {
  set_time_limit(5m)
  (across, down) = (each(0..3), each(0..3))
  var world = world_in_hunt(), dice = random.new(across * 3 + down)
  for is_tap in [false, true] {
    world.resize(shading.exp(F32(dice.float()) * 2 - 1))
    world.obey(:zoom(shading.exp(F32(dice.float()) * 3 - 1.8)))
    beyond = F32(dice.float()) * if is_tap { 0.2 } else { 2 }
    point = vec2(F32(across - 1), F32(down - 1)) * (0.5 + beyond) + 0.5
    world.obey(:hold(point))
    run(edit world, if is_tap { 200ms } else { 1s * dice.below(25) })
    place = Spot.from_meters(world.camera.place_under(point)).meters()
    world.step()
    world.obey(:let_go)
    if is_tap { world.obey(:tap(point)) }

    seconds_away = (place - world.field.fox.at()).length() / sprint
    run(edit world, 1ms * (seconds_away * 1000).to_int_clamped() + 12s)
    expect world.field.is_hunt_on() and is_at_rest(world)
    expect (world.field.fox.at() - place).length() < 2.3
  }
}
