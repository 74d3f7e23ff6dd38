import shading
import ../rules/bird { Bird }

pub fn run(edit meadow: Field, seconds: Int) {
  for _ in 0..seconds * steps_per_second { meadow.step() }
}

test "a flushed field fills with calls and answers, and each one dies away" {
  var meadow = Field(1)
  run(edit meadow, 5)
  murmurs = meadow.calls.size
  expect murmurs > 0 and not meadow.calls.any(call => call.is_answer)

  meadow.flush()
  run(edit meadow, 25)
  expect meadow.calls.size > 2 * murmurs and meadow.calls.any(call => call.is_answer)
  expect meadow.calls.all(call => 25.5 <= call.time <= 30.01)
}

test "a figure rises and comes down with its bird, and faces the way that it flies" {
  var meadow = Field(1)
  meadow.flush()
  run(edit meadow, 4)
  flying = meadow.figures.filter(figure => figure.before.lift > 0.8 and figure.after.lift > 0)
  expect flying.size > 50
  expect flying.all(figure => (figure.after.at - figure.before.at).dot(figure.after.facing) > 0)

  run(edit meadow, 8)
  for figure in meadow.figures {
    member = meadow.flock.families[figure.family].birds[figure.rank]
    expect figure.after.at == member.at.meters() and (figure.after.lift > 0) == member.is_flying()
  }
}

test "a pounce flushes a family, and a fox that stands back doesn't" {
  var meadow = Field(1)
  id = 150
  nest = meadow.flock.families[id].birds[0].at.meters()
  meadow.fox = Fox(nest - shading.vec2(5, 0))
  meadow.command(:stand)
  run(edit meadow, 5)
  expect meadow.flock.families[id].home is not none

  meadow.command(:spring(nest - shading.vec2(2.8, 0), fox.creep))
  run(edit meadow, 1)
  expect meadow.flock.families[id].birds.all(member => member.is_flying())
}

test "a fox that's left alone goes hunting" {
  var meadow = Field(1)
  meadow.command(:stand)
  run(edit meadow, 11)
  expect meadow.fox.at() == meadow_meters / 2 and not meadow.is_fox_wild()
  run(edit meadow, 9)
  expect (meadow.fox.at() - meadow_meters / 2).length() > 2 and meadow.is_fox_wild()
}

test "left alone, the field goes round from panic to calm and back" {
  set_time_limit(2m)
  var meadow = Field(1), counts = List<Int>()
  meadow.flush()
  for _ in 0..16 {
    run(edit meadow, 10)
    counts.push(meadow.flock.together_count())
  }

  calm = counts.find_where(count => count > 225) else panic("The field never calms.")
  expect counts[0] < 5 and counts[calm + 1] > 225 and counts[calm..].any(count => count < 5)
}

test "a calm field isn't flushed while the viewer has the fox" {
  var meadow = Field(1)
  run(edit meadow, 15)
  for _ in 0..4 {
    meadow.command(:stand)
    run(edit meadow, 10)
    expect meadow.flock.together_count() > 230
  }
}

fn run_one_tick(edit meadow: Field) {
  for _ in 0..steps_per_tick { meadow.step() }
}

fn all_birds(meadow: Field) -> List<Bird> { meadow.flock.families.flat_map(covey => covey.birds) }

// How far off a bird could see, and how far off the fox is, in meters.
fn sight_of(member: Bird, meadow: Field) -> F32 { F32(meadow.fog.sight_from(member.at)) / 100 }

fn gap_to_fox(member: Bird, meadow: Field) -> F32 {
  (member.at.meters() - meadow.fox.at()).length()
}

test "birds see the fox where it is, and hear it from afar when it runs but not when it creeps" {
  pace = each(fox.creep, fox.sprint)
  var meadow = Field(1), sightings = 0, farthest_heard: F32 = 0
  for _ in 0..10 * bird.second {
    meadow.command(:walk(shading.vec2(220, 120), pace))
    run_one_tick(edit meadow)
    for member in all_birds(meadow) {
      news = if member.fox?.when == meadow.tick() { member.fox } else { none }
      (gap, reach) = (gap_to_fox(member, meadow), sight_of(member, meadow) * 1.5)
      if news is some(clue) and clue.sense == :seen {
        expect gap < reach + 0.02 and (clue.at.meters() - meadow.fox.at()).length() < 0.01
        sightings += 1
      } else {
        expect gap > reach - 0.02
        if news is not none { farthest_heard = max(farthest_heard, gap) }
        if meadow.fox.speed > 7.5 and gap < 13 { expect news is not none }
      }
    }
  }

  expect sightings > 50
  expect if pace == fox.creep { farthest_heard == 0 } else { 14 < farthest_heard < 16 }
}

test "rolled fog hides relatives that the usual fog would show, and shows some that it would hide" {
  var meadow = Field(1), hidden = 0, shown = 0
  meadow.flush()
  run(edit meadow, 15)
  for k in 0..10 * bird.second {
    at = shading.vec2(F32(k % 5) * 45 + 30, F32(k % 3) * 50 + 30)
    meadow.blow(Gust { at, velocity: shading.vec2(20, 0), radius: 10 })
    run_one_tick(edit meadow)
    for covey in meadow.flock.families {
      grounded = covey.birds.filter(member => not member.is_flying())
      for member in grounded {
        for other in grounded {
          is_seen = member.clues[other.rank].is_in_sight(covey.now)
          expect is_seen == member.at.is_within(meadow.fog.sight_from(member.at), other.at)
          if is_seen and not member.at.is_within(600, other.at) { shown += 1 }
          if not is_seen and member.at.is_within(450, other.at) { hidden += 1 }
        }
      }
    }
  }

  expect hidden > 20 and shown > 20
}

test "a running fox flushes the birds that it treads on, and no others" {
  var meadow = Field(1), flushed = 0
  meadow.flush()
  run(edit meadow, 15)
  for _ in 0..20 * bird.second {
    before = all_birds(meadow)
    prey = before
        .filter(member => not member.is_flying())
        .min_by(member => gap_to_fox(member, meadow).to_int_clamped())
      else panic("None has landed.")
    meadow.command(:walk(prey.at.meters(), fox.sprint))
    was_together =
      meadow.flock.families.flat_map(covey => covey.birds.map(_ => covey.home is not none))
    run_one_tick(edit meadow)
    for k, member in all_birds(meadow) {
      if before[k].is_flying() { continue }
      gap = gap_to_fox(before[k], meadow)
      if gap < 1.48 { expect member.is_flying() }

      // A family that's together is at most 5 m across, and goes up as one.
      if gap > (if was_together[k] { 6.52 } else { 1.52 }) { expect not member.is_flying() }
      if member.is_flying() { flushed += 1 }
    }
  }

  expect flushed > 3
}

test "every call makes one ring where its caller stands, and nothing else makes any" {
  var meadow = Field(1), count = 0
  meadow.flush()
  for _ in 0..20 * bird.second {
    run_one_tick(edit meadow)
    var made = List<(Size, Vec2, Bool)>()
    for id, covey in meadow.flock.families {
      for member in covey.birds.filter(member => member.called_at == covey.now - 1) {
        made.push((id, member.at.meters(), member.act == :answer))
      }
    }

    fresh = meadow.calls.filter(call => call.time == meadow.time())
    expect fresh.map(call => (call.family, call.at, call.is_answer)) == made
    count += made.size
  }

  expect count > 300
}
