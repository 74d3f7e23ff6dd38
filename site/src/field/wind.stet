// Gusts, which the fox and the viewer's hand make, and the rolling of the fog.
import shading { Vec2, exp, noise, vec2 }
import ../rules/fog { Fog, columns, rows }
import ../rules/spot

const cell_meters: F32 = F32(fog.cell_size) / F32(spot.meter)
const most_gusts = 48

// A puff of moving air. It travels, spreads and dies down.
pub data Gust { at: Vec2, velocity: Vec2, radius: F32 }

// How much of the gust is felt at a place, from 0 to 1.
fn Gust.grip(self, place: Vec2) -> F32 {
  exp((place - @at).length_squared() / (@radius * -@radius))
}

// The air that a gust pushes aside curls back on both sides of it, in a pair of eddies.
pub fn Gust.flow_at(self, place: Vec2) -> Vec2 {
  offset = (place - @at) / @radius
  (@velocity - offset.perpendicular() * (2 * offset.cross(@velocity))) * @grip(place)
}

pub fn blow(edit gusts: List<Gust>, gust: Gust) {
  if gusts.size == most_gusts { _ = gusts.remove(0) }
  gusts.push(gust)
}

pub fn drift(edit gusts: List<Gust>, seconds: F32) {
  for edit gust in gusts {
    gust.at += gust.velocity * (seconds * 0.6)
    gust.velocity *= 1 - seconds * 0.8
    gust.radius += seconds * 0.3
  }

  gusts.retain(gust => gust.velocity.length() > 0.15)
}

// Call this at each tick. Gusts heap the fog up ahead of them, and it slowly slumps back.
pub fn roll_fog(edit banks: Fog, gusts: [Gust], time: F32) {
  for gust in gusts { shove(edit banks, gust) }
  slump(edit banks, time)
}

fn center_of(column: Int, row: Int) -> Vec2 { (vec2(F32(column), F32(row)) + 0.5) * cell_meters }

fn shove(edit banks: Fog, gust: Gust) {
  (low, high) =
    ((gust.at - gust.radius * 2) / cell_meters, (gust.at + gust.radius * 2) / cell_meters)
  for row in low.y.to_int_clamped(0, rows - 1)..high.y.to_int_clamped(0, rows - 1) {
    for column in low.x.to_int_clamped(0, columns - 1)..high.x.to_int_clamped(0, columns - 1) {
      cell = row * columns + column
      push = gust.velocity * (gust.grip(center_of(column, row) + cell_meters / 4) * 0.014)
      carry(edit banks, cell, cell + 1, push.x)
      carry(edit banks, cell, cell + columns, push.y)
    }
  }
}

// Moves a share of one cell's fog to the next, or the other way if the share is negative.
fn carry(edit banks: Fog, cell: Int, next: Int, share: F32) {
  upwind = if share > 0 { cell } else { next }
  exchange(edit banks, cell, next, F32(banks.cells[upwind]) * share)
}

// Left alone, the fog settles into broad banks, which creep across the meadow.
fn slump(edit banks: Fog, time: F32) {
  excess = List.filled_by(fog.cell_count, cell => {
    place = center_of(cell % columns, cell / columns) - vec2(0.3, 0.1) * time
    F32(banks.cells[cell]) - noise(place * 0.04) * 3200
  })

  for cell, here in excess {
    if cell % columns < columns - 1 {
      exchange(edit banks, cell, cell + 1, (here - excess[cell + 1]) * 0.02)
    }

    if cell / columns < rows - 1 {
      exchange(edit banks, cell, cell + columns, (here - excess[cell + columns]) * 0.02)
    }
  }
}

fn exchange(edit banks: Fog, cell: Int, next: Int, amount: F32) {
  whole = amount.abs().round().to_int_clamped(0, fog.thickest)
  if amount > 0 { banks.roll(cell, next, whole) } else { banks.roll(next, cell, whole) }
}
