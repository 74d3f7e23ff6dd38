// The fox's body: how it walks, turns and pounces. The viewer or its instinct gives it a Plan.
import math { tau }
import shading { Vec2, clamp, direction, exp, saturate, sin, vec2 }
import ../rules/senses { Prowler }
import ../rules/spot { Spot, meadow_meters, meter }

// These are in meters a second. A creeping fox makes no sound.
pub const creep: F32 = 2.2
pub const sprint: F32 = 8

// These are in meters. The fox leaps at a place once it's within `longest_leap`. A leap straight
// ahead, as by Space, is shorter than that, so it starts at once and needs no run-up.
const longest_leap: F32 = 6.5
const unaimed_leap: F32 = 6

const leap_seconds: F32 = 0.65

// To spring, the fox comes within a leap of the place, and then pounces on it.
pub type Plan = stand | walk(to: Vec2, pace: F32) | spring(on: Vec2, pace: F32)

data Leap { from: Vec2, to: Vec2, progress: F32 = 0 }

// How far each joint is behind the last: the shoulders, waist and hips, and then four in the tail.
const bones: [F32; 7] = [0, 0.6, 0.6, 0.5, 0.5, 0.5, 0.45]

// `stride` is the angle that the legs have reached in their cycle. A fox that `is_low` stays so
// until it's told otherwise or leaps, and `crouch` is how far down it has got, from 0 to 1.
pub type Fox {
  pub readonly spine: [Vec2; 7],
  pub readonly facing: Vec2 = vec2(1, 0),
  pub readonly speed: F32 = 0,
  pub readonly stride: F32 = 0,
  pub readonly crouch: F32 = 0,
  pub plan: Plan = :stand,
  pub is_low: Bool = false,
  leap: Leap? = none,
}

pub fn Fox.new(at: Vec2) -> Fox {
  var fox = Fox { spine: [at; 7] }
  for joint in 1..7 {
    fox.spine[joint] = fox.spine[joint - 1] - vec2(bones[joint], 0)
  }

  fox
}

// The nearest place that a fox can get to, since it keeps a meter from the meadow's edge.
pub fn within_bounds(place: Vec2) -> Vec2 { place.max(vec2(1, 1)).min(meadow_meters - 1) }

pub fn Fox.at(self) -> Vec2 { @spine[0] }

// From 0 on the ground to 1 at the top of a leap.
pub fn Fox.lift(self) -> F32 {
  if @leap is some(leap) { sin(leap.progress * tau / 2) } else { 0 }
}

pub fn Fox.is_leaping(self) -> Bool { @leap is not none }

pub fn Fox.is_about_to_leap(self) -> Bool {
  @plan is :spring(on, _) and (on - @at()).length() <= longest_leap
}

// Where a leap straight ahead would land.
pub fn Fox.leap_ahead(self) -> Vec2 { @at() + @facing * unaimed_leap }

// About how long the fox will take to get where it's going.
pub fn Fox.seconds_to_go(self) -> F32 {
  match @plan {
    :stand => 0
    :walk(goal, pace) | :spring(goal, pace) => (goal - @at()).length() / pace
  }
}

// The fox as the birds can sense it. The faster it goes, the farther off they hear it.
pub fn Fox.as_prowler(self) -> Prowler {
  noise = (@speed - creep - 0.3) * 2.8 * F32(meter)
  Prowler { at: Spot.from_meters(@at()), noise: noise.to_int_clamped(0, 16 * meter) }
}

// Returns whether a pounce has just landed.
pub fn Fox.step(edit self, seconds: F32, time: F32) -> Bool {
  claim result == (old @is_leaping() and not @is_leaping())

  is_leaping = @leap is not none
  if is_leaping { @soar(seconds) } else { @follow_plan(seconds) }
  @spine[0] = within_bounds(@at())
  @trail_body(seconds, time)
  @crouch += ((if @is_low and not is_leaping { 1 } else { 0 }) - @crouch) * (1 - exp(-10 * seconds))
  is_leaping and @leap is none
}

fn Fox.follow_plan(edit self, seconds: F32) {
  match @plan {
    :stand => @move(@at(), 0, seconds)
    :walk(to, pace) => @move(to, min(pace, max((to - @at()).length() - 0.8, 0) * 0.9), seconds)
    :spring(on, pace) if not @is_about_to_leap() => @move(on, pace, seconds)
    :spring(on, _) => (@leap, @plan, @is_low) = (Leap { from: @at(), to: on }, :stand, false)
  }
}

// The fox slows down for a sharp turn.
fn Fox.move(edit self, goal: Vec2, pace: F32, seconds: F32) {
  turn = @turn_toward(goal, seconds * min(pace, 1) * 5)
  @speed += (pace * (1 - saturate(turn.abs() / 2) * 0.6) - @speed) * (1 - exp(-6 * seconds))
  @spine[0] += @facing * (@speed * seconds)
  @stride = shading.modulo(@stride + @speed.sqrt() * seconds * 5, tau)
}

// Turns by up to `limit` radians, and returns how far there was to turn.
fn Fox.turn_toward(edit self, goal: Vec2, limit: F32) -> ignorable F32 {
  wanted = goal - @at()
  if wanted.length() < 0.01 { return 0 }
  turn = @facing.cross(wanted).atan2(@facing.dot(wanted))
  @facing = @facing.rotate(direction(clamp(turn, -limit, limit))).normalize_or_zero()
  turn
}

fn Fox.soar(edit self, seconds: F32) {
  leap = @leap else return
  progress = min(leap.progress + seconds / leap_seconds, 1)
  @turn_toward(leap.to, seconds * 14)
  @spine[0] = leap.from.mix(leap.to, progress)
  @speed = (leap.to - leap.from).length() / leap_seconds * (1 - progress * 0.8)
  @leap = if progress < 1 { Leap { ..leap, progress } } else { none }
}

// Each joint is dragged after the one before it, and eases into line. The tail also sways.
fn Fox.trail_body(edit self, seconds: F32, time: F32) {
  var backward = @facing * -1
  for joint in 1..7 {
    sway: F32 = if joint < 3 { 0 } else { sin(time * 1.7 - F32(joint) * 0.7) * 0.3 }
    dragged = (@spine[joint] - @spine[joint - 1]).normalize_or_zero()
    backward = dragged.mix(backward.rotate(direction(sway)), seconds * 7).normalize_or_zero()
    @spine[joint] = @spine[joint - 1] + backward * bones[joint]
  }
}
