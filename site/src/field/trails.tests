import ../rules/fog { Fog }
import ../rules/senses { Prowler }
import ../rules/spot { Spot }

type Walk { covey: Family, trail: Trail }

// A family of four, one of which has just been flushed 20 meters to the east.
fn Walk.new() -> Walk {
  var covey = Family(4, Spot { x: 5000, y: 5000 }, 1)
  trail = Trail(covey)
  covey.flush(3, Spot { x: 7000, y: 5000 })
  Walk { covey, trail }
}

fn Walk.run(edit self, ticks: Int) {
  mist = Fog()
  for _ in 0..ticks {
    @covey.step(mist, Prowler { at: Spot { x: 0, y: 0 } })
    @trail.catch_up(@covey)
  }
}

test "a flight leaves no prints, and the knot behind it begins to unravel" {
  var walk = Walk()
  expect walk.trail.knot?.strands == 4 and walk.trail.knot?.left is none
  walk.run(4 * second)
  expect walk.trail.knot?.left == 0.1
  expect walk.trail.strides.all(stride => stride.to.x < 53)
}

test "the prints lead from the landing place to a new knot, and later fade" {
  var walk = Walk()
  while walk.covey.home is none { walk.run(1) }
  knot = walk.trail.knot else panic("There's no knot.")
  strides = copy walk.trail.strides
  expect knot.left is none and knot.at == walk.covey.home.map(home => home.at.meters())
  expect strides.all(
    stride => stride.tied == knot.tied and (stride.to - stride.from).length() < 0.9
  )
  expect strides.any(stride => stride.from == shading.vec2(70, 50))
  expect strides.any(stride => (stride.to - knot.at).length() < 3)

  walk.run(79 * second)
  expect walk.trail.strides == strides
  walk.run(3 * second)
  expect walk.trail.strides.is_empty() and walk.trail.knot == knot
}
