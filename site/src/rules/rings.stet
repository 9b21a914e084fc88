// Rings, and the wave that they add up to.
import ./grid { Cell, distance }
import ./stones { Side, Throw }

// A ring counts for this many turns, and then fades. The claims write 6 on purpose. That's the
// number in the README's rules, and if they used this name, a slip here would change them too.
pub const ring_life = 6

pub type Radius = Int where 0 <= it <= ring_life

// `turn` is the turn on which the ring's stone was thrown.
pub data Ring { center: Cell, side: Side, turn: Int, radius: Radius = 0 }

pub fn Ring.is_under(self, cell: Cell) -> Bool { distance(@center, cell) == @radius }

// Whether the ring crosses a cell on some turn after this one, before it fades.
pub fn Ring.reaches_after(self, turn: Int, cell: Cell) -> Bool {
  // A ring has radius 1 at the end of the turn on which it was thrown.
  claim result == any radius in 1..=6 {
    distance(@center, cell) == radius and @turn + radius - 1 > turn
  }

  reach = distance(@center, cell)
  1 <= reach <= ring_life and @turn + reach - 1 > turn
}

// Each touch of a stone starts a ring.
pub fn rings_from(side: Side, throw: Throw, turn: Int) -> List<Ring> {
  claim result.map(ring => ring.center) == throw.touches(side)
  claim every ring in result { ring.side == side and ring.turn == turn and ring.radius == 0 }

  throw.touches(side).map(center => Ring { center, side, turn })
}

// The rings as they are a turn later.
pub fn widened(rings: [Ring]) -> List<Ring> {
  spec lasting = rings.filter(ring => ring.radius < 6)
  claim result.size == lasting.size
  claim every i, ring in result {
    ring.radius == lasting[i].radius + 1 and ring == Ring { ..lasting[i], radius: ring.radius }
  }

  rings
    .filter(ring => ring.radius < ring_life)
    .map(ring => Ring { ..ring, radius: ring.radius + 1 })
}

// How many of one side's rings are under a cell.
pub spec fn strength(rings: [Ring], side: Side, cell: Cell) -> Int {
  rings.count(ring => ring.side == side and distance(ring.center, cell) == ring.radius)
}

// The net wave under a cell, in which opposing rings have cancelled one for one.
pub fn wave(rings: [Ring], cell: Cell) -> Int {
  claim result == strength(rings, :gold, cell) - strength(rings, :violet, cell)

  var net = 0
  for ring in rings {
    if ring.is_under(cell) { net += ring.side.sign() }
  }

  net
}

pub fn favored_by(net: Int) -> Side? {
  if net > 0 { :gold } else if net < 0 { :violet } else { none }
}
