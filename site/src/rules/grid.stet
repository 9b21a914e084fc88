// The pond's cells, and how far apart they are.

pub const columns = 14
pub const rows = 9

pub type Column = Int where 0 <= it < columns
pub type Row = Int where 0 <= it < rows

pub data Cell { column: Column, row: Row }

pub fn all_cells() -> List<Cell> {
  List.filled_by(columns * rows, i => Cell { column: i / rows, row: i % rows })
}

// The cell that this one becomes if the pond is given half a turn.
pub fn Cell.opposite(self) -> Cell { Cell { column: columns - 1 - @column, row: rows - 1 - @row } }

pub fn squared_distance(a: Cell, b: Cell) -> Int {
  claim result == (a.column - b.column).pow(2) + (a.row - b.row).pow(2)

  (across, down) = (a.column - b.column, a.row - b.row)
  across * across + down * down
}

// The straight distance, rounded to whole cells. So rings are round, and yet each one crosses a
// cell on exactly one turn.
pub fn distance(a: Cell, b: Cell) -> Int {
  claim result >= 0 and squared_distance(a, b) <= result * (result + 1)
  claim result == 0 or squared_distance(a, b) > result * (result - 1)

  squared = squared_distance(a, b)
  var cells = 0
  while cells * (cells + 1) < squared { cells += 1 }
  cells
}

test "a distance is the straight one, rounded" (a: Cell, b: Cell) {
  exact = F64(a.column - b.column).hypot(F64(a.row - b.row))
  expect F64(distance(a, b)) == exact.round()
}
