// Where a stone touches the water. There's no luck or aim in it.
import json { Json }
import ./grid { Cell, Row }

// Gold throws from the left bank and its rings count up. Violet faces it, and counts down.
pub type Side = gold | violet

pub fn Side.other(self) -> Side {
  if self == :gold { :violet } else { :gold }
}

pub fn Side.sign(self) -> Int {
  if self == :gold { 1 } else { -1 }
}

// The length of a stone's first hop, in cells.
pub type Stride = Int where 3 <= it <= 5

pub const strides: List<Stride> = [3, 4, 5]

pub data Throw { row: Row, stride: Stride }
pub Throw is Json

pub fn all_throws() -> List<Throw> {
  claim result.size == 27 and result.all_distinct(throw => throw)
  claim every throw: Throw { result.has(throw) }

  List.filled_by(grid.rows * strides.size, i => {
    Throw { row: i / strides.size, stride: strides[i % strides.size] }
  })
}

// How far from the bank each touch is. Each hop is a cell shorter than the one before, and the
// stone sinks after a hop of two.
pub fn reaches(stride: Stride) -> List<Int> {
  claim result.size == stride - 1 and result[0] == stride
  claim every i in 1..result.size { result[i] - result[i - 1] == stride - i }

  match stride {
    3 => [3, 5]
    4 => [4, 7, 9]
    else => [5, 9, 12, 14]
  }
}

// How far from the bank the stone sinks.
pub fn Throw.range(self) -> Int { reaches(@stride)[@stride - 2] }

// The cells that the stone touches, in order.
pub fn Throw.touches(self, side: Side) -> List<Cell> {
  spec bank = if side == :gold { -1 } else { grid.columns }
  claim result.size == reaches(@stride).size
  claim every i, cell in result {
    cell.row == @row and (cell.column - bank).abs() == reaches(@stride)[i]
  }

  reaches(@stride).map(reach => {
    Cell { column: if side == :gold { reach - 1 } else { grid.columns - reach }, row: @row }
  })
}
