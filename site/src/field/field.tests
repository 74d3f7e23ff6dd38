import shading

pub fn run(edit meadow: Field, seconds: Int) {
  for _ in 0..seconds * steps_per_second { meadow.step() }
}

test "a flushed field fills with calls and answers, and each one dies away" {
  var meadow = Field(1)
  run(edit meadow, 5)
  murmurs = meadow.calls.size
  expect murmurs > 0 and not meadow.calls.any(call => call.is_answer)

  meadow.flush()
  run(edit meadow, 25)
  expect meadow.calls.size > 2 * murmurs and meadow.calls.any(call => call.is_answer)
  expect meadow.calls.all(call => 25.5 <= call.time <= 30.01)
}

test "a figure rises and comes down with its bird, and faces the way that it flies" {
  var meadow = Field(1)
  meadow.flush()
  run(edit meadow, 4)
  flying = meadow.figures.filter(figure => figure.before.lift > 0.8 and figure.after.lift > 0)
  expect flying.size > 50
  expect flying.all(figure => (figure.after.at - figure.before.at).dot(figure.after.facing) > 0)

  run(edit meadow, 8)
  for figure in meadow.figures {
    member = meadow.flock.families[figure.family].birds[figure.rank]
    expect figure.after.at == member.at.meters() and (figure.after.lift > 0) == member.is_flying()
  }
}

test "a pounce flushes a family, and a fox that stands back doesn't" {
  var meadow = Field(1)
  id = 150
  nest = meadow.flock.families[id].birds[0].at.meters()
  meadow.fox = Fox(nest - shading.vec2(5, 0))
  meadow.command(:stand)
  run(edit meadow, 5)
  expect meadow.flock.families[id].home is not none

  meadow.command(:spring(nest - shading.vec2(2.8, 0), fox.creep))
  run(edit meadow, 1)
  expect meadow.flock.families[id].birds.all(member => member.is_flying())
}

test "a fox that's left alone goes hunting" {
  var meadow = Field(1)
  meadow.command(:stand)
  run(edit meadow, 11)
  expect meadow.fox.at() == meadow_meters / 2 and not meadow.is_fox_wild()
  run(edit meadow, 9)
  expect (meadow.fox.at() - meadow_meters / 2).length() > 2 and meadow.is_fox_wild()
}

test "left alone, the field goes round from panic to calm and back" {
  set_time_limit(2m)
  var meadow = Field(1), counts = List<Int>()
  meadow.flush()
  for _ in 0..16 {
    run(edit meadow, 10)
    counts.push(meadow.flock.together_count())
  }

  calm = counts.find_where(count => count > 225) else panic("The field never calms.")
  expect counts[0] < 5 and counts[calm + 1] > 225 and counts[calm..].any(count => count < 5)
}

test "a calm field isn't flushed while the viewer has the fox" {
  var meadow = Field(1)
  run(edit meadow, 15)
  for _ in 0..4 {
    meadow.command(:stand)
    run(edit meadow, 10)
    expect meadow.flock.together_count() > 230
  }
}
