// Where things are in the picture. It's laid out with Gold's bank on the left, and on a narrow
// screen the whole of it is turned upright, so that Gold's bank is at the bottom.
import ../rules/grid { Cell, Row }
import ../rules/stones { Side, Stride, Throw }

pub data Point { x: F64 = 0.0, y: F64 = 0.0 }
pub Point is vector

pub fn Point.toward(self, goal: Point, share: F64) -> Point { self + (goal - self) * share }
pub fn direction(angle: F64) -> Point { Point { x: angle.cos(), y: angle.sin() } }

pub const cell_size = 60.0
pub const bank_width = 90.0
pub const margin = 24.0
pub const width = 2.0 * bank_width + F64(grid.columns) * cell_size
pub const height = 2.0 * margin + F64(grid.rows) * cell_size

fn middle_of(row: Row) -> F64 { margin + (F64(row) + 0.5) * cell_size }

pub fn center_of(cell: Cell) -> Point {
  Point { x: bank_width + (F64(cell.column) + 0.5) * cell_size, y: middle_of(cell.row) }
}

// The point that's `inset` from the picture's edge on this side's bank.
pub fn from_edge(side: Side, inset: F64, y: F64) -> Point {
  Point { x: if side == :gold { inset } else { width - inset }, y }
}

pub fn bank_square(side: Side, row: Row) -> Point { from_edge(side, 54.0, middle_of(row)) }

// A number from 0 to 1 that looks random, but is the same in every frame.
pub fn scatter(index: Int, salt: Int) -> F64 {
  ((F64(index) * 127.1 + F64(salt) * 311.7).sin() * 43758.5453).floor_mod(1.0)
}

// The point of the picture that's at a pixel of a canvas of this size.
pub fn from_canvas(pixel: Point, size: Point) -> Point {
  (across, down) = (pixel.x / size.x, pixel.y / size.y)
  if size.y > size.x { return Point { x: (1.0 - down) * width, y: across * height } }
  Point { x: across * width, y: down * height }
}

// The throw that a player means by pointing here. On their own bank that keeps their stride, and
// anywhere else it's the stone that would sink nearest.
pub fn throw_toward(point: Point, side: Side, stride: Stride) -> Throw {
  row = ((point.y - margin) / cell_size).floor().to_int_clamped(0, grid.rows - 1)
  if (point.x - from_edge(side, 0.0, 0.0).x).abs() < bank_width { return Throw { row, stride } }

  throws = stones.strides.map(each_stride => Throw { row, stride: each_stride })
  throws.min_by(throw => (sinks_at(side, throw).x - point.x).abs()) else panic("there are strides")
}

// The bank square, and then each touch.
pub fn skipping_line(side: Side, throw: Throw) -> List<Point> {
  [bank_square(side, throw.row)] + throw.touches(side).map(center_of)
}

fn sinks_at(side: Side, throw: Throw) -> Point {
  line = skipping_line(side, throw)
  line[line.size - 1]
}
