// The field, and the viewer's place in it. This needs no GPU, and the same input always gives the
// same world.
import ./camera { Camera }
import ./field/field { Field }
import ./rules/spot { meadow_meters }

pub type World { pub readonly field: Field, pub readonly camera: Camera }

pub fn World.new() -> World {
  var world = World { field: Field(1), camera: Camera(meadow_meters / 2) }
  world.field.flush()
  world
}

// `aspect` is the window's width over its height.
pub fn World.resize(edit self, aspect: F32) { @camera.aspect = aspect }

pub fn World.step(edit self) {
  @field.step()
  @camera.follow(@field.fox.at(), field.step_seconds)
}
