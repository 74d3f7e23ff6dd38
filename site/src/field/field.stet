// Everything that happens in the meadow, with nothing about how it looks.
import ../rules/bird
import ../rules/fog { Fog }
import ../rules/senses { Prowler }
import ../rules/spot { Spot, meadow_meters }
import ./calls { Call }
import ./flock { Flock }
import ./poses { Figure }
import ./trails { Trail }

// What has to move smoothly does so at each step. The birds only think at each tick.
pub const steps_per_second = 60
pub const step_seconds: F32 = 1.0 / 60
const steps_per_tick = steps_per_second / bird.second

pub type Field {
  pub readonly flock: Flock,
  pub readonly fog: Fog,
  pub readonly figures: List<Figure>,
  pub readonly trails: List<Trail>,
  pub readonly calls: List<Call> = [],
  pub readonly steps: Size = 0,
}

pub fn Field.new(seed: Int) -> Field {
  birds = Flock(seed)
  Field {
    flock: birds,
    fog: Fog(),
    figures: poses.figures(birds),
    trails: birds.families.map(covey => Trail(covey)),
  }
}

pub fn Field.time(self) -> F32 { F32(@steps) * step_seconds }

// How much of the time from one tick to the next has passed, from 0 to 1.
pub fn Field.tick_progress(self) -> F32 { F32(@steps % steps_per_tick) / F32(steps_per_tick) }

pub fn Field.tick(self) -> Size { @steps / steps_per_tick }

fn Field.has_just_ticked(self) -> Bool { @steps % steps_per_tick == 0 }

pub fn Field.step(edit self) {
  @steps += 1
  if not @has_just_ticked() { return }

  @flock.step(@fog, Prowler { at: Spot { x: 0, y: 0 } })
  for edit figure in @figures { figure.catch_up(@flock.families[figure.family]) }
  for id, covey in @flock.families { @trails[id].catch_up(covey) }
  calls.listen(edit @calls, @flock, @time())
}

pub fn Field.flush(edit self) { @flock.raise_alarm(meadow_meters / 2) }
