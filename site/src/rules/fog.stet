// How thick the fog lies over each part of the meadow, and how far a bird can see in it.
import ./spot { Spot, meter }

pub const cell_size = 250
pub const columns = spot.width / cell_size
pub const rows = spot.height / cell_size
pub const cell_count = columns * rows

pub const thinnest = 1000
pub const usual = 4000
pub const thickest = 9000

// Cells are numbered in rows, from the top left.
pub type Cell = Int where 0 <= it < cell_count

// No amount of rolling makes a clear patch.
pub type Thickness = Int where thinnest <= it <= thickest

pub const shortest_sight = 3 * meter
pub const longest_sight = 7 * meter
pub type Sight = Int where shortest_sight <= it <= longest_sight

// Fog is only ever moved. None is made, and none is lost.
pub type Fog { pub readonly cells: List<Thickness> } where cells.size == cell_count
  claim @cells.sum() == usual * cell_count
  claim every cell in @cells { cell * 4 >= usual }

pub fn Fog.new() -> Fog { Fog { cells: List.filled(cell_count, usual) } }

// Moves as much of `amount` as one cell can spare and the other can hold.
pub fn Fog.roll(edit self, from: Cell, to: Cell, amount: Size) {
  spec room = min(old @cells[from] - thinnest, thickest - old @cells[to])

  claim if from != to { @cells[to] == old @cells[to] + min(amount, room) }
  claim every cell in 0..cell_count {
    cell == from or cell == to or @cells[cell] == (old @cells)[cell]
  }

  moved = min(amount, min(@cells[from] - thinnest, thickest - @cells[to]))
  @cells[from] -= moved
  @cells[to] += moved
}

pub fn Fog.thickness_at(self, at: Spot) -> Thickness {
  // It's that of the 2.5 m square that the spot is in, and there are 96 of those in a row. The
  // meadow's right and bottom edges belong to the last squares.
  claim every row in 0..64 {
    every column in 0..96 {
      if 0 <= min(at.x, 23_999) - column * 250 < 250 and 0 <= min(at.y, 15_999) - row * 250 < 250 {
        result == @cells[row * 96 + column]
      }
    }
  }

  @cells[min(at.y / cell_size, rows - 1) * columns + min(at.x / cell_size, columns - 1)]
}

pub fn Fog.sight_from(self, at: Spot) -> Sight {
  // The limits are spelled out, so that a slip in Sight's can't change them too.
  claim match @thickness_at(at) {
    fog.thinnest => result == 700
    fog.thickest => result == 300
    else => 300 <= result <= 700
  }

  lost = (@thickness_at(at) - thinnest) * (longest_sight - shortest_sight) / (thickest - thinnest)
  longest_sight - lost
}

// Of two birds, the one in thicker fog never sees farther, and it sees less if the fog is thicker
// by a hundredth of the usual amount.
pub proof fn thicker_fog_shortens_sight(thick: Fog, here: Spot, thin: Fog, there: Spot) {
  spec more = thick.thickness_at(here) - thin.thickness_at(there)

  claim if more >= 0 { thick.sight_from(here) <= thin.sight_from(there) }
  claim if more * 100 >= usual { thick.sight_from(here) < thin.sight_from(there) }
}

test "rolling fog onto a bird shortens its sight, and lengthens its neighbor's" {
  var fog = Fog()
  (left, right) = (Spot { x: 100, y: 300 }, Spot { x: 300, y: 300 })
  expect fog.sight_from(left) == 550

  fog.roll(columns, columns + 1, 1_000_000)
  expect (fog.sight_from(left), fog.sight_from(right)) == (700, 400)
}

expect Fog().sight_from(Spot { x: spot.width, y: spot.height }) == 550
