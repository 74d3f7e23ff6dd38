// How the fox hunts when the viewer leaves it alone. It can't see through the fog, so all that it
// has to go by is the calls.
import shading { Vec2 }
import ../rules/spot { meadow_meters }
import ./calls { Call }
import ./fox { Fox, Plan, creep }

const hearing: F32 = 45

// It only pounces this often, so that most families nearby get to finish their search.
const appetite_seconds: F32 = 24

// `busy_until` is when it will next stop and listen.
pub type Instinct { busy_until: F32 = 0, hungry_at: F32 = appetite_seconds }

pub fn Instinct.new() -> Instinct { Instinct {} }

// A new plan, or none if the fox should keep to the one that it has.
pub fn Instinct.plan(edit self, hunter: Fox, heard: [Call], time: F32) -> Plan? {
  if time < @busy_until { return none }
  call = try loudest(hunter.at(), heard)
  @busy_until = time + (call.at - hunter.at()).length() / creep + 3
  if time < @hungry_at { return :walk(hunter.at().mix(call.at, 0.7), creep * 0.7) }

  @hungry_at = @busy_until + appetite_seconds
  :spring(call.at, creep)
}

// The nearest call, though the fox leans toward the middle of the meadow so as not to hug its edge.
fn loudest(ear: Vec2, heard: [Call]) -> Call? {
  heard
    .filter(call => 5 < (call.at - ear).length() < hearing)
    .min_by(
      call => (
        (call.at - ear).length() + (call.at - meadow_meters / 2).length() * 0.4
      ).to_int_clamped()
    )
}

test "the fox stalks the nearest call, and has nowhere to go in silence" {
  hunter = Fox(meadow_meters / 2)
  heard = [F32(30), F32(-12), F32(60)].map(x => {
    Call { at: hunter.at() + shading.vec2(x, 0), family: 0, time: 99, is_answer: false }
  })

  var instinct = Instinct()
  expect instinct.plan(hunter, [], 100) is none and instinct.plan(hunter, heard[2..], 100) is none
  expect instinct.plan(hunter, heard, 100) == some(:spring(heard[1].at, creep))
  expect instinct.plan(hunter, heard, 101) is none
  expect instinct.plan(hunter, heard, 110) is some(:walk(_, _))
}
