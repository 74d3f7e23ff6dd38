// Fog for tests.
import ./fog { Cell, Fog }

// The thickest fog for 25 m on each side of (50 m, 50 m), where a bird only sees 3 m.
pub fn pea_soup() -> Fog {
  var mist = Fog()
  for k in 0..800 {
    (row, column) = (10 + k / 40, 10 + k % 20)
    mist.roll(Cell(fog.cell_count - 1 - k), Cell(row * fog.columns + column), fog.thickest)
  }

  mist
}
