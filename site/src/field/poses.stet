// How each bird stands. The rules only move a bird ten times a second, so a Figure keeps its last
// two poses, and the picture blends between them.
import math { tau }
import shading { Vec2, direction, saturate, sin, smoothstep }
import ../rules/bird { Bird, second }
import ../rules/family { Family }
import ../rules/luck
import ./flock { Flock }

// `lift` goes from 0 on the ground to 1 at the top of a flight. `crouch` is 1 when the bird is
// hiding from the fox, and `song` is 1 in the middle of a call.
pub data Pose { at: Vec2, facing: Vec2, lift: F32 = 0, crouch: F32 = 0, song: F32 = 0 }

pub fn Pose.mix(self, other: Pose, t: F32) -> Pose {
  Pose {
    at: @at.mix(other.at, t),
    facing: @facing.mix(other.facing, t).normalize_or_zero(),
    lift: shading.mix(@lift, other.lift, t),
    crouch: shading.mix(@crouch, other.crouch, t),
    song: shading.mix(@song, other.song, t),
  }
}

pub data Figure { family: Size, rank: Size, before: Pose, after: Pose }

pub fn figures(flock: Flock) -> List<Figure> {
  var all = List<Figure>()
  for id, covey in flock.families {
    for member in covey.birds {
      pose = Pose {
        at: member.at.meters(),
        facing: direction(luck.fraction(:first_facing, member.quirk) * tau),
      }

      all.push(Figure { family: id, rank: member.rank, before: pose, after: pose })
    }
  }

  all
}

// Call this after each tick.
pub fn Figure.catch_up(edit self, covey: Family) {
  member = covey.birds[@rank]
  at = member.at.meters()
  is_hiding = member.known_fox(covey.now) is some(fox) and member.at.is_within(600, fox)
  @before = @after
  @after = Pose {
    at,
    facing: turn_toward(@before.facing, gaze(member, covey, at - @before.at)),
    lift: lift(member, covey.now),
    crouch: shading.mix(@before.crouch, if is_hiding { 1 } else { 0 }, 0.35),
    song: smoothstep(1.5, 0.7, F32(covey.now - member.called_at) / F32(second)),
  }
}

// A bird looks where it's going. At roost, the family sits tail to tail and watches every way.
fn gaze(member: Bird, covey: Family, moved: Vec2) -> Vec2 {
  if moved.length() > 0.01 { return moved }
  if covey.home is some(home) { member.at.meters() - home.at.meters() } else { Vec2.zero() }
}

fn turn_toward(facing: Vec2, wanted: Vec2) -> Vec2 {
  if wanted == Vec2.zero() { return facing }
  angle = facing.cross(wanted).atan2(facing.dot(wanted))
  facing.rotate(direction(angle * 0.55)).normalize_or_zero()
}

fn lift(member: Bird, now: Int) -> F32 {
  :fly(flight) = member.act else return 0
  progress = saturate(F32(now - flight.took_off) / F32(flight.lands - flight.took_off))
  max(sin(progress.pow(0.6) * tau / 2), 0)
}

test "a bird can turn right around" {
  var facing = direction(0)
  for _ in 0..10 { facing = turn_toward(facing, shading.vec2(-1, 0)) }
  expect facing.x < -0.99
}
