import ../rules/spot { Spot }

fn run(edit banks: Fog, edit gusts: List<Gust>, ticks: Int) {
  for _ in 0..ticks {
    drift(edit gusts, 0.1)
    roll_fog(edit banks, gusts, 0)
  }
}

test "a gust heaps fog ahead of it and thins it behind, and the heap later slumps" {
  ahead = each(vec2(1, 0), vec2(-1, 0), vec2(0, 1), vec2(0, -1))
  var stirred = Fog(), calm = Fog(), still = List<Gust>()
  var gusts: List<Gust> = [Gust { at: vec2(100, 80), velocity: ahead * 12, radius: 4 }]
  (front, back) =
    (Spot.from_meters(vec2(100, 80) + ahead * 9), Spot.from_meters(vec2(100, 80) - ahead))
  run(edit stirred, edit gusts, 25)
  run(edit calm, edit still, 25)
  expect stirred.thickness_at(front) > calm.thickness_at(front) + 400
  expect stirred.thickness_at(back) < calm.thickness_at(back) - 400

  run(edit stirred, edit gusts, 300)
  run(edit calm, edit still, 300)
  expect gusts.is_empty() and (stirred.thickness_at(back) - calm.thickness_at(back)).abs() < 150
}

test "a gust may blow anywhere, even outside the meadow" (x: i16, y: i16, across: i8, down: i8) {
  var banks = Fog()
  at = vec2(F32(x % 300), F32(y % 200))
  shove(edit banks, Gust { at, velocity: vec2(F32(across), F32(down)), radius: 5 })
  expect banks.cells.sum() == fog.usual * fog.cell_count
}

test "air goes forward through a gust, and backward at its sides" {
  gust = Gust { at: vec2(0, 0), velocity: vec2(2, 0), radius: 3 }
  expect gust.flow_at(vec2(0, 0)) == vec2(2, 0)
  expect gust.flow_at(vec2(0, 4)).x < 0 and gust.flow_at(vec2(0, -4)).x < 0
  expect gust.flow_at(vec2(2, 2)).y > 0
}
