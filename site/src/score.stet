// How a hunt is going, in words.
import ./field/field { steps_per_second }
import ./field/hunt { Hunt }

const steps_per_report = 3 * steps_per_second

// What came of a pounce, as in "3 flushed, 1 feather".
pub data Report { key landed: Size, words: Text, has_won: Bool }

pub data Score { time_left: Text, is_nearly_over: Bool, feathers: Size }

// The clock is rounded up, so that it never reads 0:00 while there's time.
pub fn Score.new(chase: Hunt) -> Score {
  seconds = chase.steps_left.ceil_div(steps_per_second)
  Score {
    time_left: "{seconds / 60}:{(seconds % 60).zero_pad(2)}",
    is_nearly_over: seconds <= 10,
    feathers: chase.feathers(),
  }
}

// The latest pounce, unless that landed too long before this step.
pub fn report(chase: Hunt, step: Size) -> Report? {
  pounce = try chase.pounces.last()
  if step - pounce.landed >= steps_per_report { return none }
  Report {
    landed: pounce.landed,
    words: "{pounce.flushed} flushed, {in_feathers(pounce.won.size)}",
    has_won: not pounce.won.is_empty(),
  }
}

pub fn in_feathers(count: Int) -> Text { count.with_noun("feather", "feathers") }

test in_feathers {
  0 => "0 feathers"
  1 => "1 feather"
  2 => "2 feathers"
}

test "the clock counts down from 2:00, and reads 0:01 until the very end" {
  (steps, expected) = each((0, "2:00"), (59, "2:00"), (60, "1:59"), (3300, "1:05"), (7199, "0:01"))
  var chase = Hunt()
  for _ in 0..steps { chase.count_down() }
  expect Score(chase).time_left == expected
}

test "a pounce is reported for three seconds" {
  var chase = Hunt()
  expect report(chase, 100) is none
  chase.land([], [], 100)
  expect report(chase, 279)?.words == "0 flushed, 0 feathers" and report(chase, 280) is none
}
