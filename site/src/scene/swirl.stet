// How gusts have twisted the fog's billows. Each cell says how far away the air in it came from, so
// the billows can be looked up there, and stay crisp however much they're wound up.
import gpu
import graphics { Grid }
import shading { Vec2, exp, vec2 }
import ../field/wind { Gust }
import ../rules/spot { meadow_meters }

const columns = 480
const rows = 320

// The twists are undone over this many seconds, after which there's nothing left to do.
const memory: F32 = 60

// Each update works out the new offsets from the old, so the two grids take turns.
pub type Swirl { offsets: Grid<Vec2>, spare: Grid<Vec2>, time: F32 = 0, stirred_at: F32 = -memory }

pub fn Swirl.new() -> Swirl {
  still = Grid.filled(columns, rows, Vec2.zero())
  Swirl { offsets: still, spare: still }
}

pub fn Swirl.advance(edit self, gusts: [Gust], time: F32) {
  seconds = min(time - replace(edit @time, time), 0.25)
  if not gusts.is_empty() { @stirred_at = time }
  if seconds <= 0 or time - @stirred_at > memory { return }

  (blowing, kept) = (gpu.Buffer.of(gusts), exp(seconds * -6 / memory))
  @spare.update((x, y, edit offset) => {
    place = (vec2(F32(x), F32(y)) + 0.5) / vec2(columns, rows) * meadow_meters
    var moved = Vec2.zero()
    for gust in blowing.items() { moved += gust.flow_at(place) * seconds }
    offset = (offset_at(@offsets, place - moved) - moved) * kept
  })

  swap(edit @offsets, edit @spare)
}

// Where the air at a place would be if nothing had stirred it.
pub fn Swirl.source_of(self, place: Vec2) -> Vec2 { place + offset_at(@offsets, place) }

fn offset_at(offsets: Grid<Vec2>, place: Vec2) -> Vec2 {
  offsets.sample(place / meadow_meters, (a, b, t) => a.mix(b, t))
}

test "a gust carries the billows along with it, and leaves distant ones alone" {
  var swirl = Swirl()
  swirl.advance([Gust { at: vec2(100, 80), velocity: vec2(10, 0), radius: 4 }], 0.1)
  expect (swirl.source_of(vec2(100, 80)) - vec2(99, 80)).length() < 0.05
  expect swirl.source_of(vec2(30, 30)) == vec2(30, 30)
}
