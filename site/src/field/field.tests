import shading
import ../rules/bird { Bird }
import ../rules/weather { pea_soup }

pub fn run(edit meadow: Field, seconds: Int) {
  for _ in 0..seconds * steps_per_second { meadow.step() }
}

test "a flushed field fills with calls and answers, and each one dies away" {
  var meadow = Field(1)
  run(edit meadow, 5)
  murmurs = meadow.calls.size
  expect murmurs > 0 and not meadow.calls.any(call => call.is_answer)

  meadow.flush()
  run(edit meadow, 25)
  expect meadow.calls.size > 2 * murmurs and meadow.calls.any(call => call.is_answer)
  expect meadow.calls.all(call => 25.5 <= call.time <= 30.01)
}

test "a figure rises and comes down with its bird, and faces the way that it flies" {
  var meadow = Field(1)
  meadow.flush()
  run(edit meadow, 4)
  flying = meadow.figures.filter(figure => figure.before.lift > 0.8 and figure.after.lift > 0)
  expect flying.size > 50
  expect flying.all(figure => (figure.after.at - figure.before.at).dot(figure.after.facing) > 0)

  run(edit meadow, 8)
  for figure in meadow.figures {
    member = meadow.flock.families[figure.family].birds[figure.rank]
    expect figure.after.at == member.at.meters() and (figure.after.lift > 0) == member.is_flying()
  }
}

test "a pounce flushes a family, and a fox that stands back doesn't" {
  var meadow = Field(1)
  id = 150
  nest = meadow.flock.families[id].birds[0].at.meters()
  meadow.fox = Fox(nest - shading.vec2(5, 0))
  meadow.command(:stand)
  run(edit meadow, 5)
  expect meadow.flock.families[id].home is not none

  meadow.command(:spring(nest - shading.vec2(2.8, 0), fox.creep))
  run(edit meadow, 1)
  expect meadow.flock.families[id].birds.all(member => member.is_flying())
}

test "a fox that's left alone goes hunting" {
  var meadow = Field(1)
  meadow.command(:stand)
  run(edit meadow, 11)
  expect meadow.fox.at() == meadow_meters / 2 and not meadow.is_fox_wild()
  run(edit meadow, 9)
  expect (meadow.fox.at() - meadow_meters / 2).length() > 2 and meadow.is_fox_wild()
}

test "left alone, the field goes round from panic to calm and back" {
  set_time_limit(2m)
  var meadow = Field(1), counts = List<Int>()
  meadow.flush()
  for _ in 0..16 {
    run(edit meadow, 10)
    counts.push(meadow.flock.together_count())
  }

  calm = counts.find_where(count => count > 225) else panic("The field never calms.")
  expect counts[0] < 5 and counts[calm + 1] > 225 and counts[calm..].any(count => count < 5)
}

test "a calm field isn't flushed while the viewer has the fox" {
  var meadow = Field(1)
  run(edit meadow, 15)
  for _ in 0..4 {
    meadow.command(:stand)
    run(edit meadow, 10)
    expect meadow.flock.together_count() > 230
  }
}

fn run_one_tick(edit meadow: Field) {
  for _ in 0..steps_per_tick { meadow.step() }
}

fn all_birds(meadow: Field) -> List<Bird> { meadow.flock.families.flat_map(covey => covey.birds) }

// How far off a bird could see, and how far off the fox is, in meters.
fn sight_of(member: Bird, meadow: Field) -> F32 { F32(meadow.fog.sight_from(member.at)) / 100 }

fn gap_to_fox(member: Bird, meadow: Field) -> F32 {
  (member.at.meters() - meadow.fox.at()).length()
}

test "birds see the fox where it is, and hear it from afar when it runs but not when it creeps" {
  pace = each(fox.creep, fox.sprint)
  var meadow = Field(1), sightings = 0, farthest_heard: F32 = 0
  for _ in 0..10 * bird.second {
    meadow.command(:walk(shading.vec2(220, 120), pace))
    run_one_tick(edit meadow)
    for member in all_birds(meadow) {
      news = if member.fox?.when == meadow.tick() { member.fox } else { none }
      (gap, reach) = (gap_to_fox(member, meadow), sight_of(member, meadow) * 1.5)
      if news is some(clue) and clue.sense == :seen {
        expect gap < reach + 0.02 and (clue.at.meters() - meadow.fox.at()).length() < 0.01
        sightings += 1
      } else {
        expect gap > reach - 0.02
        if news is not none { farthest_heard = max(farthest_heard, gap) }
        if meadow.fox.speed > 7.5 and gap < 13 { expect news is not none }
      }
    }
  }

  expect sightings > 50
  expect if pace == fox.creep { farthest_heard == 0 } else { 14 < farthest_heard < 16 }
}

test "rolled fog hides relatives that the usual fog would show, and shows some that it would hide" {
  var meadow = Field(1), hidden = 0, shown = 0
  meadow.flush()
  run(edit meadow, 15)
  for k in 0..10 * bird.second {
    at = shading.vec2(F32(k % 5) * 45 + 30, F32(k % 3) * 50 + 30)
    meadow.blow(Gust { at, velocity: shading.vec2(20, 0), radius: 10 })
    run_one_tick(edit meadow)
    for covey in meadow.flock.families {
      grounded = covey.birds.filter(member => not member.is_flying())
      for member in grounded {
        for other in grounded {
          is_seen = member.clues[other.rank].is_in_sight(covey.now)
          expect is_seen == member.at.is_within(meadow.fog.sight_from(member.at), other.at)
          if is_seen and not member.at.is_within(600, other.at) { shown += 1 }
          if not is_seen and member.at.is_within(450, other.at) { hidden += 1 }
        }
      }
    }
  }

  expect hidden > 20 and shown > 20
}

test "a running fox flushes the birds that it treads on, and no others" {
  var meadow = Field(1), flushed = 0
  meadow.flush()
  run(edit meadow, 15)
  for _ in 0..20 * bird.second {
    before = all_birds(meadow)
    prey = before
        .filter(member => not member.is_flying())
        .min_by(member => gap_to_fox(member, meadow).to_int_clamped())
      else panic("None has landed.")
    meadow.command(:walk(prey.at.meters(), fox.sprint))
    was_together =
      meadow.flock.families.flat_map(covey => covey.birds.map(_ => covey.home is not none))
    run_one_tick(edit meadow)
    for k, member in all_birds(meadow) {
      if before[k].is_flying() { continue }
      gap = gap_to_fox(before[k], meadow)
      if gap < 1.48 { expect member.is_flying() }

      // A family that's together is at most 5 m across, and goes up as one.
      if gap > (if was_together[k] { 6.52 } else { 1.52 }) { expect not member.is_flying() }
      if member.is_flying() { flushed += 1 }
    }
  }

  expect flushed > 3
}

test "every call makes one ring where its caller stands, and nothing else makes any" {
  var meadow = Field(1), count = 0
  meadow.flush()
  for _ in 0..20 * bird.second {
    run_one_tick(edit meadow)
    var made = List<(Size, Vec2, Bool)>()
    for id, covey in meadow.flock.families {
      for member in covey.birds.filter(member => member.called_at == covey.now - 1) {
        made.push((id, member.at.meters(), member.act == :answer))
      }
    }

    fresh = meadow.calls.filter(call => call.time == meadow.time())
    expect fresh.map(call => (call.family, call.at, call.is_answer)) == made
    count += made.size
  }

  expect count > 300
}

// The hunt's cases all happen here, in a fog that's kept from drifting.
const stage = shading.vec2(50, 50)

fn run_in(edit meadow: Field, mist: Fog, steps: Int) {
  for _ in 0..steps {
    meadow.fog = mist
    meadow.step()
  }
}

// The fox faces the stage from this many meters off.
fn place_fox(edit meadow: Field, gap: F32) { meadow.fox = Fox(stage - shading.vec2(gap, 0)) }

fn eldest(meadow: Field) -> Bird { meadow.flock.families[0].birds[0] }

fn knows_of_fox(meadow: Field) -> Bool { eldest(meadow).known_fox(meadow.tick()) is not none }

// Puts a lost bird that knows of no fox on the stage.
fn lose_bird(edit meadow: Field) {
  place_fox(edit meadow, 45)
  flock.send_eldest(edit meadow.flock, Spot.from_meters(stage))
  run(edit meadow, 11)
  expect eldest(meadow).at.meters() == stage and not knows_of_fox(meadow)
}

fn hunting_near(nest: Vec2) -> Field {
  var meadow = Field(1)
  meadow.flock = flock.with_one_family_at(Spot.from_meters(nest))
  meadow.figures = poses.figures(meadow.flock)
  meadow.trails = meadow.flock.families.map(covey => Trail(covey))
  meadow.hunt = Hunt()
  meadow
}

fn hunting_lost_bird() -> Field {
  var meadow = hunting_near(shading.vec2(50, 120))
  lose_bird(edit meadow)
  meadow
}

fn feathers(meadow: Field) -> Int { meadow.hunt?.feathers() else panic("There's no hunt.") }

fn leap(edit meadow: Field) {
  meadow.command(:spring(meadow.fox.at() + meadow.fox.facing * 6, fox.sprint))
}

// Stands the fox this far off for a moment, and has it leap as Space does. Returns how many birds
// it flushed, and how many feathers it won.
fn pounce_from(edit meadow: Field, gap: F32, mist: Fog = Fog()) -> (Int, Int) {
  before = feathers(meadow)
  place_fox(edit meadow, gap)
  run_in(edit meadow, mist, 2 * steps_per_tick)
  leap(edit meadow)
  run_in(edit meadow, mist, 45)
  outcome = meadow.hunt?.pounces.last() else panic("It hasn't landed.")
  expect feathers(meadow) == before + outcome.won.size
  (outcome.flushed, outcome.won.size)
}

test "a surprised bird gives one feather in each hunt, though it notices the fox in mid-leap" {
  var meadow = hunting_lost_bird()
  run_in(edit meadow, Fog(), each(0..steps_per_tick))
  expect pounce_from(edit meadow, 9) == (1, 1)
  expect meadow.hunt?.pounces.last()?.landed is some(landed)
    and eldest(meadow).fox is some(clue)
    and clue.when * steps_per_tick > landed - 39

  lose_bird(edit meadow)
  expect pounce_from(edit meadow, 9) == (1, 0)

  lose_bird(edit meadow)
  meadow.hunt = Hunt()
  expect pounce_from(edit meadow, 9) == (1, 1)
}

test "a bird that's 7 m off has seen the fox, unless it's under the thickest fog" {
  var plain = hunting_lost_bird(), blinded = hunting_lost_bird()
  expect pounce_from(edit plain, 7) == (1, 0)
  expect pounce_from(edit blinded, 7, mist: pea_soup()) == (1, 1)
}

// At 9.6 seconds, the bird would have forgotten by the landing.
test "a bird that has heard the fox gives no feather until it has forgotten" {
  (tenths, won) = each((40, 0), (96, 0), (110, 1))
  var meadow = hunting_lost_bird()
  place_fox(edit meadow, 13)
  meadow.command(:walk(stage, fox.sprint))
  while not knows_of_fox(meadow) { run_in(edit meadow, Fog(), 1) }
  expect eldest(meadow).fox?.sense == :heard

  place_fox(edit meadow, 45)
  run_in(edit meadow, Fog(), (tenths - 2) * steps_per_tick)

  // A bird that knows of the fox backs away, so the fox goes by where it now is.
  gap = 9 - (eldest(meadow).at.meters().x - stage.x)
  expect pounce_from(edit meadow, gap) == (1, won)
}

test "a family at roost is safe, though none of it knew of the fox" {
  var meadow = hunting_near(stage)
  run_in(edit meadow, pea_soup(), steps_per_second)
  expect pounce_from(edit meadow, 8, mist: pea_soup()) == (6, 0)
  covey = meadow.hunt?.sprung_on.first() else panic("It hasn't sprung.")
  expect covey.birds.all(member => member.fox is none)
}

test "a bird that's only trodden on gives no feather" {
  var meadow = hunting_lost_bird()

  // The fox has sprung while this bird was unwary, but somewhere else.
  expect pounce_from(edit meadow, 45) == (0, 0)
  place_fox(edit meadow, 1)
  run_one_tick(edit meadow)
  expect eldest(meadow).is_flying() and feathers(meadow) == 0
}

// A leap takes 40 steps.
test "a leap has to land before time's up" {
  set_time_limit(2m)
  (steps_left, won) = each((18, 0), (39, 0), (41, 1))
  var meadow = hunting_lost_bird()
  edit chase = meadow.hunt else panic("There's no hunt.")
  while chase.steps_left > steps_left { chase.count_down() }
  place_fox(edit meadow, 9)
  leap(edit meadow)
  run_in(edit meadow, Fog(), 45)
  expect eldest(meadow).is_flying() and not meadow.is_hunt_on() and feathers(meadow) == won
}

test "a leap that began before the hunt, or in the last one, wins nothing" {
  var meadow = hunting_lost_bird()
  if each(true, false) { meadow.give_up() }
  place_fox(edit meadow, 9)
  leap(edit meadow)
  run_in(edit meadow, Fog(), 1)
  meadow.hunt = Hunt()
  run_in(edit meadow, Fog(), 45)
  expect meadow.hunt?.pounces.last()?.flushed == 1 and feathers(meadow) == 0
}
