// Turns the times of the browser's frames into whole steps of the meadow.
import ./field/field { step_seconds }

// Frames often come just a step apart. With no time in hand, the least jitter would give one frame
// no step and the next two. A quarter of a step keeps clear of that at 120 frames a second too.
const head_start: F32 = step_seconds / 4

// A hidden tab gets no frames, and the meadow has to wait for it. So a frame makes up for at most
// 15 steps, which is a quarter of a second. The half step that's left over is a new head start.
const most_owed: F32 = 15.5 * step_seconds

// Frame times are in milliseconds. `owed` is the seconds that have passed and haven't been stepped.
pub type Pacer { last_frame: F64, owed: F32 = head_start }

pub fn Pacer.new(first_frame: F64) -> Pacer { Pacer { last_frame: first_frame } }

// Call this once for each frame.
pub fn Pacer.steps_due(edit self, frame: F64) -> Size {
  @owed = min(@owed + F32(frame - @last_frame) / 1000, most_owed)
  @last_frame = frame
  var steps: Size = 0
  while @owed >= step_seconds {
    @owed -= step_seconds
    steps += 1
  }

  steps
}

test "the steps come evenly, 60 to the second, though the frames are a millisecond off" {
  (rate, pattern) = each((4, (15, 15)), (30, (2, 2)), (60, (1, 1)), (120, (0, 1)))
  var pacer = Pacer(0.0)
  for frame in 1..=10 * rate {
    time = F64(frame) * 1000.0 / F64(rate) + F64(frame % 3 - 1)
    expect pacer.steps_due(time) == if frame % 2 == 1 { pattern.0 } else { pattern.1 }
  }
}

test "after a long gap, a frame makes up for a quarter of a second, and the rest is dropped" {
  var pacer = Pacer(0.0)
  expect pacer.steps_due(600_000.0) == 15 and pacer.steps_due(600_016.0) == 1
}
