// The field, and the viewer's place in it. This needs no GPU, and the same input always gives the
// same world.
import shading { Vec2 }
import ./camera { Camera }
import ./field/field { Field, step_seconds }
import ./field/fox { creep, sprint }

// What the viewer can do. A point runs from (0, 0) to (1, 1) across the window.
pub type Input =
  | hold(point: Vec2)
  | let_go
  | tap(point: Vec2)
  | steer(heading: Vec2, is_creeping: Bool)
  | pounce
  | zoom(factor: F32)
  | flush

// `hand` is the point that's held down, and `heading` is where the keys steer.
pub type World {
  pub readonly field: Field,
  pub readonly camera: Camera,
  hand: Vec2? = none,
  heading: Vec2 = Vec2.zero(),
  is_creeping: Bool = false,
}

pub fn World.new() -> World {
  var meadow = Field(1)
  meadow.flush()
  World { camera: Camera(meadow.fox.at()), field: meadow }
}

// `aspect` is the window's width over its height.
pub fn World.resize(edit self, aspect: F32) { @camera.aspect = aspect }

pub fn World.obey(edit self, input: Input) {
  match input {
    :hold(point) => @hand = point
    :let_go => @hand = none
    :tap(point) => @field.command(:spring(@camera.place_under(point), sprint))
    :steer(heading, is_creeping) => (@heading, @is_creeping) = (heading, is_creeping)
    :pounce => @field.command(:spring(@field.fox.at() + @field.fox.facing * 6, sprint))
    :zoom(factor) => @camera.zoom(factor)
    :flush => @field.flush()
  }
}

pub fn World.step(edit self) {
  // A pounce that's been ordered from close by is allowed to start, even while the fox is steered.
  if not @field.fox.is_about_to_leap() { @lead_fox() }
  @field.step()
  @camera.follow(@field.fox.at(), step_seconds)
}

fn World.lead_fox(edit self) {
  if @hand is some(point) {
    @field.command(:walk(@camera.place_under(point), sprint))
  } else if @heading != Vec2.zero() {
    (reach, pace) = if @is_creeping { (F32(3.5), creep) } else { (F32(7), sprint) }
    @field.command(:walk(@field.fox.at() + @heading.normalize_or_zero() * reach, pace))
  }
}
