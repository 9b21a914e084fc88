// The proof that no stone can lift a leaf by itself. The game needs no rule to forbid that, since
// it follows from how far apart a stone's touches are.
import ./grid { Cell, distance }
import ./rings { Radius, Ring, rings_from, strength, widened }
import ./stones { Side, Throw }

// How many of one turn's rings are under a cell when they've grown to this radius.
pub spec fn crossing(rings: [Ring], turn: Int, cell: Cell, radius: Int) -> Int {
  rings.count(ring => ring.turn == turn and distance(ring.center, cell) == radius)
}

pub spec fn cross_in_pairs_at_most(rings: [Ring]) -> Bool {
  every turn: Int {
    every cell: Cell {
      every radius: Radius { crossing(rings, turn, cell, radius) <= 2 }
    }
  }
}

// Whether a side has rings from two different turns under a cell.
pub spec fn spans_two_turns(rings: [Ring], side: Side, cell: Cell) -> Bool {
  any a in rings {
    a.side == side
      and a.is_under(cell)
      and any b in rings { b.side == side and b.is_under(cell) and a.turn != b.turn }
  }
}

// Whether a cell that's this far across and down from a ring's center is on the ring.
spec fn is_on_ring(across: Int, down: Int, radius: Int) -> Bool {
  squared = across * across + down * down
  squared <= radius * (radius + 1) and (radius == 0 or squared > radius * (radius - 1))
}

// On each side of its center, a ring has at most two cells of a row, or three at its very top.
proof fn rings_are_thin(near: Radius, far: Radius, down: Radius, radius: Radius) {
  claim if is_on_ring(near, down, radius) and is_on_ring(far, down, radius) {
    (far - near).abs() <= 1 or far + near == 2
  }
}

proof fn two_in_a_row(a: Cell, b: Cell, cell: Cell, radius: Radius) {
  require a.row == b.row

  spec near = (a.column - cell.column).abs()
  spec far = (b.column - cell.column).abs()
  claim if distance(a, cell) == distance(b, cell) == radius {
    (far - near).abs() <= 1 or far + near == 2
  }

  if distance(a, cell) == distance(b, cell) == radius {
    down = (a.row - cell.row).abs()
    rings_are_thin(near, far, down, radius)
  }
}

// A ring that hasn't faded curves too tightly to hold three cells of a row that are this far apart.
proof fn no_three_in_a_row(a: Cell, b: Cell, c: Cell, cell: Cell, radius: Radius) {
  require a.row == b.row == c.row
  require (a.column - b.column).abs() >= 2 and (b.column - c.column).abs() >= 2
  require (a.column - c.column).abs() >= 5
  claim not (distance(a, cell) == distance(b, cell) == distance(c, cell) == radius)

  two_in_a_row(a, b, cell, radius)
  two_in_a_row(b, c, cell, radius)
}

pub proof fn one_stone(side: Side, throw: Throw, turn: Int, cell: Cell, radius: Radius) {
  claim crossing(rings_from(side, throw, turn), turn, cell, radius) <= 2

  touches = throw.touches(side)
  if touches.size >= 3 {
    no_three_in_a_row(touches[0], touches[1], touches[2], cell, radius)
  }

  if touches.size == 4 {
    no_three_in_a_row(touches[0], touches[1], touches[3], cell, radius)
    no_three_in_a_row(touches[0], touches[2], touches[3], cell, radius)
    no_three_in_a_row(touches[1], touches[2], touches[3], cell, radius)
  }
}

pub proof fn widening_adds_none(rings: [Ring], turn: Int, cell: Cell, radius: Radius) {
  claim crossing(widened(rings), turn, cell, radius) <= crossing(rings, turn, cell, radius)
}

pub proof fn three_rings_span_two_turns(rings: [Ring], side: Side, cell: Cell) {
  require cross_in_pairs_at_most(rings)
  require every a in rings {
    every b in rings { a.turn != b.turn or a.radius == b.radius }
  }

  claim if strength(rings, side, cell) >= 3 { spans_two_turns(rings, side, cell) }

  if rings.first_where(ring => ring.side == side and ring.is_under(cell)) is some(first) {
    prove crossing(rings, first.turn, cell, first.radius) <= 2
  }
}
