// The field, and the viewer's place in it. This needs no GPU, and the same input always gives the
// same world.
import shading { Vec2, vec2 }
import ./camera { Camera }
import ./diary { Diary }
import ./field/field { Field, step_seconds }
import ./field/fox { creep, sprint }
import ./field/hunt { Hunt }
import ./field/poses { Figure }
import ./field/wind { Gust }
import ./score { Report, Score }

const steps_per_sweep = 5

// The keys send the fox toward a place this many meters off, which is too far for it to slow for.
const steering_reach: F32 = 10

// What the viewer can do. A point runs from (0, 0) to (1, 1) across the window. The fox goes on to
// the last point that was held, unless that hold is called off. `steer` says where the keys that
// are down point, and `fresh_key` that one of them has just been pressed afresh.
pub type Input =
  | hold(point: Vec2)
  | let_go
  | call_off
  | tap(point: Vec2)
  | fresh_key
  | steer(heading: Vec2, is_creeping: Bool)
  | pounce
  | zoom(factor: F32)
  | flush
  | follow_quail
  | follow_fox
  | start_hunt
  | give_up
  | lie_low_or_get_up

// `followed` is the index of the figure that the camera follows, if it isn't the fox. `hand` is the
// point that's held down, and `swept_from` is where it was when it last pushed the fog. `heading`
// is where the keys that are down point. It doesn't steer while `ignores_keys`, which lasts from
// when the fox is stopped until a key is pressed afresh.
pub type World {
  pub readonly field: Field,
  pub readonly camera: Camera,
  followed: Size? = none,
  lately_followed: List<Size> = [],
  hand: Vec2? = none,
  swept_from: Vec2? = none,
  heading: Vec2 = Vec2.zero(),
  ignores_keys: Bool = false,
  is_creeping: Bool = false,
}

// The viewer arrives when the families have settled to roost, a moment before they're flushed.
pub fn World.new() -> World {
  var meadow = Field(1)
  for _ in 0..4 * field.steps_per_second { meadow.step() }
  meadow.flush_after(1.5)
  World { camera: Camera(meadow.fox.at()), field: meadow }
}

// What the page says in words. It has a `score` while a hunt is on.
pub data Status {
  together: Size,
  is_fox_wild: Bool,
  is_fox_low: Bool,
  diary: Diary?,
  score: Score?,
  report: Report?,
}

pub fn World.status(self) -> Status {
  diary = @followed_figure().map(bird => {
    covey = @field.flock.families[bird.family]
    Diary(bird.family, covey.birds[bird.rank], covey.home, covey.now)
  })

  Status {
    together: @field.flock.together_count(),
    is_fox_wild: @field.is_fox_wild(),
    is_fox_low: @field.fox.is_low,
    diary,
    score: if @field.hunt is some(chase) and chase.is_on() { Score(chase) } else { none },
    report: if @field.hunt is some(chase) { score.report(chase, @field.steps) } else { none },
  }
}

pub fn World.followed_figure(self) -> Figure? { @field.figures[try @followed] }

// The viewer sees the bird that's followed, and those of its family that it can see.
pub fn World.reveals(self, figure: Figure) -> Bool {
  watcher = @followed_figure() else return false
  covey = @field.flock.families[watcher.family]
  figure.family == watcher.family
    and (figure.rank == watcher.rank
      or covey.birds[watcher.rank].clues[figure.rank].is_in_sight(covey.now))
}

// Picks the nearest bird of a family that hasn't been followed lately, and a lost one if there is
// any.
fn World.follow_next_quail(edit self) {
  center = @camera.place_under(vec2(0.5, 0.5))
  @followed = List.filled_by(@field.figures.size, index => Size(index)).min_by(index => {
    figure = @field.figures[index]
    is_home = @field.flock.families[figure.family].home is not none
    (
      @lately_followed.has(figure.family),
      is_home,
      (figure.after.at - center).length().to_int_clamped(),
    )
  })

  if @followed_figure() is some(figure) { @lately_followed.push(figure.family) }
  if @lately_followed.size > 8 { _ = @lately_followed.remove(0) }
}

// `aspect` is the window's width over its height.
pub fn World.resize(edit self, aspect: F32) { @camera.aspect = aspect }

table is_allowed(input: Input, is_hunt_on: Bool) -> Bool {
  :flush or :follow_quail or :start_hunt | true  => false
  :give_up or :lie_low_or_get_up         | false => false
  _                                      | _     => true
}

pub fn World.obey(edit self, input: Input) {
  // No input wins a feather or gains time. A hunt can only be given up, or begin when none is on.
  claim if input is :start_hunt and not (old @field).is_hunt_on() {
    identical(@field.hunt, some(Hunt()))
  } else if input is :give_up and (old @field).is_hunt_on() {
    @field.hunt is none
  } else {
    identical(@field.hunt, (old @field).hunt)
  }

  claim if (old @field).is_hunt_on() and input is :flush | :follow_quail | :start_hunt {
    identical(self, old self)
  }

  // The keys are ignored from when the fox is stopped until one is pressed afresh. Meanwhile, what
  // they do changes nothing in the field.
  spec is_stopped = if (old @field).is_hunt_on() {
    input is :give_up or (input is :lie_low_or_get_up and not (old @field).fox.is_low)
  } else {
    input is :start_hunt
  }

  claim @ignores_keys == (is_stopped or (old @ignores_keys and input is not :fresh_key))
  claim if old @ignores_keys and input is :steer(_, _) { identical(@field, old @field) }
  claim if input is :fresh_key { not @field.fox.is_low }

  if not is_allowed(input, @field.is_hunt_on()) { return }
  match input {
    :hold(point) => (@hand, @swept_from) = (point, @swept_from else point)
    :let_go => @drop_hand()
    :call_off => {
      @drop_hand()
      @field.command(:stand)
    }
    :tap(point) => @field.command(:spring(@goal_under(point), @pace()))
    :fresh_key => {
      @heed_keys()
      @field.get_up()
    }
    :steer(heading, is_creeping) => @steer(heading, is_creeping)
    :pounce => @field.command(:spring(@field.fox.leap_ahead(), @pace()))
    :zoom(factor) => @camera.zoom(factor)
    :flush => @field.flush()
    :follow_quail => @follow_next_quail()
    :follow_fox => @followed = none
    :start_hunt => {
      @followed = none
      @field.start_hunt()
      @drop_hand_and_ignore_keys()
    }
    :give_up => {
      @field.give_up()
      @drop_hand_and_ignore_keys()
    }
    :lie_low_or_get_up if @field.fox.is_low => @field.get_up()
    :lie_low_or_get_up => {
      // The hand is spared, so that a drag goes on rolling the fog. It can't lead a fox that's low.
      @field.lie_low()
      @ignore_keys()
    }
  }
}

// The field stops the fox as a hunt begins or ends. Whatever the viewer is still holding down would
// set it off again at the next step.
fn World.drop_hand_and_ignore_keys(edit self) {
  @drop_hand()
  @ignore_keys()
}

fn World.drop_hand(edit self) { (@hand, @swept_from) = (none, none) }

fn World.ignore_keys(edit self) { @ignores_keys = true }

fn World.heed_keys(edit self) { @ignores_keys = false }

fn World.steer(edit self, heading: Vec2, is_creeping: Bool) {
  is_released = heading == Vec2.zero() and @is_steered()
  if is_released and not @field.fox.is_about_to_leap() { @field.command(:stand) }
  (@heading, @is_creeping) = (heading, is_creeping)
}

fn World.is_steered(self) -> Bool { @heading != Vec2.zero() and not @ignores_keys }

pub fn World.step(edit self) {
  claim @ignores_keys
    == (old @ignores_keys or ((old @field).is_hunt_on() and not @field.is_hunt_on()))

  // A pounce that's been ordered from close by is allowed to start, even while the fox is steered.
  if not @field.fox.is_about_to_leap() and not @field.fox.is_low { @lead_fox() }
  if @field.steps % steps_per_sweep == 0 { @sweep_fog() }
  was_hunt_on = @field.is_hunt_on()
  @field.step()
  if was_hunt_on and not @field.is_hunt_on() { @drop_hand_and_ignore_keys() }
  @camera.follow(@followed_figure()?.after.at else @field.fox.at(), step_seconds)
}

// Only the hand's own movement pushes the fog, and not the camera's. The hand is the same size in
// the window at any zoom, so from far off it rolls whole banks.
fn World.sweep_fog(edit self) {
  point = @hand else return
  from = replace(edit @swept_from, point) else return
  size = @camera.view().size
  radius = max((size.x * size.y).sqrt() * 0.085, 2.5)
  swept = (point - from) * size
  if swept.length() < radius * 0.03 { return }

  velocity = swept.normalize_or_zero() * min(swept.length() * 3, radius * 2.5)
  @field.blow(Gust { at: @camera.place_under(point.mix(from, 0.5)), velocity, radius })
}

// Sends the fox toward the hand, or else the way that the keys point.
fn World.lead_fox(edit self) {
  claim if old @ignores_keys and old @hand is none { identical(self, old self) }

  if @hand is some(point) {
    @field.command(:walk(@goal_under(point), @pace()))
  } else if @is_steered() {
    @field.command(:walk(@field.fox.at() + @heading.normalize_or_zero() * steering_reach, @pace()))
  }
}

// The pointer can leave the window, and a fox that's sent where it can't get to never stops.
fn World.goal_under(self, point: Vec2) -> Vec2 { fox.within_bounds(@camera.place_under(point)) }

fn World.pace(self) -> F32 {
  if @is_creeping or @field.fox.is_low { creep } else { sprint }
}
