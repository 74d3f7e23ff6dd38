// Helpers for tests that play on a World, with or without a page beside it.
import shading { Vec2 }
import ../world { World }

// The world just as a hunt begins, at the very start of a visit.
pub fn world_in_hunt() -> World {
  var world = World()
  world.obey(:start_hunt)
  world
}

// Takes as many whole steps as fit in that time.
pub fn run(edit world: World, time: Duration) {
  for _ in 0..time.ms() * 60 / 1000 { world.step() }
}

// How many families are still searching.
pub fn searching(world: World) -> Size { 240 - world.status().together }

// Where a place in the meadow is in the window, from (0, 0) to (1, 1). The page is judged by this,
// so it does its own arithmetic.
pub fn point_of(world: World, place: Vec2) -> Vec2 {
  view = world.camera.view()
  (place - view.top_left) / view.size
}
