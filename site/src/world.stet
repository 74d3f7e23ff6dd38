// The field, and the viewer's place in it. This needs no GPU, and the same input always gives the
// same world.
import shading { Vec2 }
import ./camera { Camera }
import ./field/field { Field, step_seconds }
import ./field/fox { creep, sprint }
import ./field/wind { Gust }

const steps_per_sweep = 5

// What the viewer can do. A point runs from (0, 0) to (1, 1) across the window.
pub type Input =
  | hold(point: Vec2)
  | let_go
  | tap(point: Vec2)
  | steer(heading: Vec2, is_creeping: Bool)
  | pounce
  | zoom(factor: F32)
  | flush

// `hand` is the point that's held down, and `swept_from` is where it was when it last pushed the
// fog. `heading` is where the keys steer.
pub type World {
  pub readonly field: Field,
  pub readonly camera: Camera,
  hand: Vec2? = none,
  swept_from: Vec2? = none,
  heading: Vec2 = Vec2.zero(),
  is_creeping: Bool = false,
}

// The viewer arrives when the families have settled to roost, a moment before they're flushed.
pub fn World.new() -> World {
  var meadow = Field(1)
  for _ in 0..4 * field.steps_per_second { meadow.step() }
  meadow.flush_after(1.5)
  World { camera: Camera(meadow.fox.at()), field: meadow }
}

// What the page says in words.
pub data Status { together: Size, is_fox_wild: Bool }

pub fn World.status(self) -> Status {
  Status { together: @field.flock.together_count(), is_fox_wild: @field.is_fox_wild() }
}

// `aspect` is the window's width over its height.
pub fn World.resize(edit self, aspect: F32) { @camera.aspect = aspect }

pub fn World.obey(edit self, input: Input) {
  match input {
    :hold(point) => @hand = point
    :let_go => (@hand, @swept_from) = (none, none)
    :tap(point) => @field.command(:spring(@camera.place_under(point), sprint))
    :steer(heading, is_creeping) => (@heading, @is_creeping) = (heading, is_creeping)
    :pounce => @field.command(:spring(@field.fox.at() + @field.fox.facing * 6, sprint))
    :zoom(factor) => @camera.zoom(factor)
    :flush => @field.flush()
  }
}

pub fn World.step(edit self) {
  // A pounce that's been ordered from close by is allowed to start, even while the fox is steered.
  if not @field.fox.is_about_to_leap() { @lead_fox() }
  if @field.steps % steps_per_sweep == 0 { @sweep_fog() }
  @field.step()
  @camera.follow(@field.fox.at(), step_seconds)
}

// Only the hand's own movement pushes the fog, and not the camera's. The hand is the same size in
// the window at any zoom, so from far off it rolls whole banks.
fn World.sweep_fog(edit self) {
  point = @hand else return
  from = replace(edit @swept_from, point) else return
  size = @camera.view().size
  radius = max((size.x * size.y).sqrt() * 0.085, 2.5)
  swept = (point - from) * size
  if swept.length() < radius * 0.03 { return }

  velocity = swept.normalize_or_zero() * min(swept.length() * 3, radius * 2.5)
  @field.blow(Gust { at: @camera.place_under(point.mix(from, 0.5)), velocity, radius })
}

fn World.lead_fox(edit self) {
  if @hand is some(point) {
    @field.command(:walk(@camera.place_under(point), sprint))
  } else if @heading != Vec2.zero() {
    (reach, pace) = if @is_creeping { (F32(3.5), creep) } else { (F32(7), sprint) }
    @field.command(:walk(@field.fox.at() + @heading.normalize_or_zero() * reach, pace))
  }
}
