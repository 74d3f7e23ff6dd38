// Places in the meadow. The rules measure in whole centimeters, which keeps them easy to prove.
// Whatever moves smoothly or is drawn measures in meters. In both, y runs down.
import shading { Vec2, vec2 }

pub const meter = 100
pub const width = 240 * meter
pub const height = 160 * meter
pub const meadow_meters: Vec2 = vec2(F32(width / meter), F32(height / meter))

pub type Across = Int where 0 <= it <= width
pub type Down = Int where 0 <= it <= height

// A Spot is always inside the meadow, so no bird can leave it.
pub data Spot { x: Across, y: Down }

// The spot that's nearest to a point, which may be outside the meadow.
pub fn Spot.nearest(x: Int, y: Int) -> Spot { Spot { x: x.clamp(0, width), y: y.clamp(0, height) } }

pub fn Spot.from_meters(at: Vec2) -> Spot {
  Spot {
    x: (at.x * F32(meter)).round().to_int_clamped(0, width),
    y: (at.y * F32(meter)).round().to_int_clamped(0, height),
  }
}

pub fn Spot.meters(self) -> Vec2 { vec2(F32(@x), F32(@y)) / F32(meter) }

pub fn Spot.distance_squared(self, other: Spot) -> Size {
  (across, down) = (@x - other.x, @y - other.y)
  across * across + down * down
}

pub fn Spot.is_within(self, reach: Int, other: Spot) -> Bool {
  @distance_squared(other) <= reach * reach
}

expect Spot { x: 100, y: 100 }.is_within(500, Spot { x: 400, y: 500 })
expect not Spot { x: 100, y: 100 }.is_within(499, Spot { x: 400, y: 500 })
expect Spot.from_meters(vec2(-3, 1.25)) == Spot { x: 0, y: 125 }
expect Spot { x: 250, y: 50 }.meters() == vec2(2.5, 0.5)
