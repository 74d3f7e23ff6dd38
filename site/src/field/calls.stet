// The calls that are still hanging in the air.
import shading { Vec2 }
import ./flock { Flock }

// A call's ring takes this many seconds to spread and fade.
pub const lifetime: F32 = 4.5

pub data Call { at: Vec2, family: Size, time: F32, is_answer: Bool }

// Adds this tick's calls, and drops those that have died away.
pub fn listen(edit calls: List<Call>, flock: Flock, time: F32) {
  calls.retain(call => time - call.time < lifetime)
  for id, covey in flock.families {
    for member in covey.birds {
      if not member.is_calling() { continue }
      calls.push(Call {
        at: member.at.meters(),
        family: id,
        time,
        is_answer: member.act == :answer,
      })
    }
  }
}
