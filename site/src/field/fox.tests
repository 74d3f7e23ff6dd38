// Returns how many pounces landed.
fn run(edit fox: Fox, seconds: Int) -> ignorable Int {
  var landings = 0
  for step in 0..seconds * 60 {
    if fox.step(1.0 / 60, F32(step) / 60) { landings += 1 }
  }

  landings
}

test "the fox turns around, walks to a place and stops there" {
  var fox = Fox(vec2(50, 50))
  fox.plan = :walk(vec2(30, 50), sprint)
  expect run(edit fox, 10) == 0
  expect (fox.at() - vec2(30, 50)).length() < 1 and fox.speed < 0.1
  expect fox.spine[6].x > fox.at().x + 2
}

test "it runs up to a distant place, and pounces on it once" {
  var fox = Fox(vec2(50, 50))
  fox.plan = :spring(vec2(50, 70), sprint)
  expect run(edit fox, 6) == 1
  expect (fox.at() - vec2(50, 70)).length() < 0.5 and fox.lift() == 0
}

test "it can pounce on the spot" {
  var fox = Fox(vec2(50, 50))
  fox.plan = :spring(vec2(50, 50), sprint)
  expect run(edit fox, 2) == 1 and fox.at() == vec2(50, 50)
}

test "a creeping fox is silent, and a running one is heard from afar" {
  var fox = Fox(vec2(50, 50))
  fox.plan = :walk(vec2(200, 50), creep)
  run(edit fox, 2)
  expect fox.as_prowler().noise == 0
  fox.plan = :walk(vec2(200, 50), sprint)
  run(edit fox, 2)
  expect fox.as_prowler().noise > 14 * meter
}

test "the birds are told where the fox really is" {
  var fox = Fox(vec2(50, 20))
  expect fox.as_prowler().at == Spot { x: 5000, y: 2000 }
  fox.plan = :walk(vec2(90, 70), sprint)
  run(edit fox, 3)
  expect fox.at().x > 55 and (fox.as_prowler().at.meters() - fox.at()).length() < 0.01
}

test "it can't leave the meadow" {
  var fox = Fox(vec2(5, 5))
  fox.plan = :walk(vec2(-50, -50), sprint)
  run(edit fox, 5)
  expect fox.at() == vec2(1, 1)
}
