import ./rules/spot { Spot }

fn run(edit world: World, seconds: F32) {
  for _ in 0..(seconds * 60).to_int_clamped() { world.step() }
}

test "the fox keeps going toward a held point, and stops soon after it's let go" {
  var world = World()
  start = world.field.fox.at()
  world.obey(:hold(vec2(0.5, 0.1)))
  run(edit world, 4)
  expect world.field.fox.at().y < start.y - 20 and (world.field.fox.at().x - start.x).abs() < 3

  world.obey(:let_go)
  run(edit world, 7)
  expect world.field.fox.speed < 0.2
}

test "a tap sends the fox to pounce on the place that was tapped" {
  var world = World()
  place = world.camera.place_under(vec2(0.2, 0.7))
  world.obey(:tap(vec2(0.2, 0.7)))
  run(edit world, 6)
  expect (world.field.fox.at() - place).length() < 0.5
}

test "the keys steer at a run or a creep, and the fox can pounce meanwhile" {
  var world = World()
  world.obey(:steer(vec2(-1, 0), false))
  run(edit world, 2)
  expect world.field.fox.facing.x < -0.99 and world.field.fox.as_prowler().noise > 0

  world.obey(:steer(vec2(-1, 0), true))
  run(edit world, 2)
  expect world.field.fox.speed > 2 and world.field.fox.as_prowler().noise == 0

  world.obey(:pounce)
  run(edit world, 0.3)
  expect world.field.fox.lift() > 0.9
}

test "dragging rolls the fog the same way, and only holding doesn't" {
  var dragged = World(), held = World()
  behind = Spot.from_meters(held.camera.place_under(vec2(0.22, 0.15)))
  ahead = Spot.from_meters(held.camera.place_under(vec2(0.68, 0.15)))
  for k in 0..=40 {
    dragged.obey(:hold(vec2(0.2 + F32(k) * 0.01, 0.15)))
    held.obey(:hold(vec2(0.6, 0.15)))
    dragged.step()
    held.step()
  }

  expect held.field.gusts.all(gust => (gust.at - held.field.fox.at()).length() < 5)
  run(edit dragged, 1)
  run(edit held, 1)
  expect dragged.field.fog.sight_from(behind) > held.field.fog.sight_from(behind) + 50
  expect dragged.field.fog.sight_from(ahead) < held.field.fog.sight_from(ahead) - 50
}

test "each request to follow a quail picks a lost bird nearby, from another family" {
  var world = World()
  run(edit world, 50)
  var last: Size? = none
  for _ in 0..5 {
    world.obey(:follow_quail)
    figure = world.followed_figure() else panic("No bird is followed.")
    expect figure.family != last and world.field.flock.families[figure.family].home is none
    expect (figure.after.at - world.field.fox.at()).length() < 30
    revealed = world.field.figures.filter(other => world.reveals(other))
    expect revealed.has(figure)
      and revealed.all(
        other => other.family == figure.family and (other.after.at - figure.after.at).length() <= 7
      )
    last = figure.family
  }
}
