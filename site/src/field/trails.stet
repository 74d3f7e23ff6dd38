// The footprints that a family leaves, and the knot that they end in.
import shading { Vec2 }
import ../rules/bird { second }
import ../rules/family { Family }

// These are in seconds. Footprints last from when they're trodden, or from when they're tied in.
pub const loose_lifetime: F32 = 80
pub const tied_lifetime: F32 = 80
pub const unraveling_time: F32 = 8

// A Stride is a left and a right footprint, and is at least this many meters long.
const stride_length: F32 = 0.7

// `tied` is when the family came together, if it has.
pub data Stride { from: Vec2, to: Vec2, trodden: F32, tied: F32? = none }

// `left` is when the family was flushed from it.
pub data Knot { at: Vec2, strands: Size, tied: F32, left: F32? = none }

// `ends` has the end of each bird's last stride.
pub type Trail {
  pub readonly strides: List<Stride> = [],
  pub readonly knot: Knot? = none,
  ends: List<Vec2>,
}

pub fn Trail.new(covey: Family) -> Trail {
  var trail = Trail { ends: covey.birds.map(member => member.at.meters()) }
  trail.catch_up(covey)
  trail
}

// Call this after each tick.
pub fn Trail.catch_up(edit self, covey: Family) {
  time = F32(covey.now) / F32(second)
  if covey.now % second == 0 { @strides.retain(stride => stride.lasts_until() > time) }
  @tread(covey, time)

  if covey.home is some(home) {
    if @knot is none or @knot?.left is not none {
      @tie(Knot {
        at: home.at.meters(),
        strands: covey.birds.size,
        tied: F32(home.since) / F32(second),
      })
    }
  } else if edit @knot is some(knot) {
    knot.left = knot.left else time
  }
}

// A bird in the air leaves no prints, and those of a bird at home are part of the knot.
fn Trail.tread(edit self, covey: Family, time: F32) {
  for rank, member in covey.birds {
    at = member.at.meters()
    if covey.home is not none or member.is_flying() or member.landed_at == covey.now {
      @ends[rank] = at
    } else if (at - @ends[rank]).length() >= stride_length {
      @strides.push(Stride { from: @ends[rank], to: at, trodden: time })
      @ends[rank] = at
    }
  }
}

fn Trail.tie(edit self, knot: Knot) {
  for edit stride in @strides { stride.tied = stride.tied else knot.tied }
  @knot = knot
}

fn Stride.lasts_until(self) -> F32 {
  if @tied is some(tied) { tied + tied_lifetime } else { @trodden + loose_lifetime }
}
