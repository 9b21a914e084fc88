// The water and what floats on it, from one turn to the next.
import ./grid { Cell }
import ./lone_stone
import ./rings { Radius, Ring, rings_from, strength, wave, widened }
import ./stones { Side, Throw }

// A leaf's weight is both the net wave that lifts it and the points that it's worth.
pub type Weight = Int where 3 <= it <= 4

pub data Capture { side: Side, turn: Int }
pub data Leaf { key name: Text, cell: Cell, weight: Weight, capture: Capture? = none }

pub fn Leaf.label(self) -> Text { "{@name}{@weight}" }
pub fn Leaf.is_afloat(self) -> Bool { @capture is none }

pub spec fn Leaf.belongs_to(self, side: Side) -> Bool {
  @capture is some(capture) and capture.side == side
}

// Whom a net wave of this height gives the leaf to.
pub fn Leaf.lifted_by(self, net: Int) -> Side? {
  if net >= @weight { :gold } else if net <= -@weight { :violet } else { none }
}

// The leaf as it is once these rings have passed under it.
fn Leaf.judged(self, rings: [Ring], turn: Int) -> Leaf {
  if not @is_afloat() { return self }
  side = @lifted_by(wave(rings, @cell)) else return self
  Leaf { ..self, capture: Capture { side, turn } }
}

// `turn` counts the turns that are over.
pub type Pond {
  pub readonly turn: Int,
  pub readonly rings: List<Ring>,
  pub readonly leaves: List<Leaf>,
}
  // A ring is always exactly as wide as it is old.
  claim every ring in @rings { ring.radius == @turn + 1 - ring.turn }
  // No more than two of a turn's rings ever cross a cell together, and that lifts no leaf.
  claim lone_stone.cross_in_pairs_at_most(@rings)

pub fn Pond.new(leaves: [Leaf]) -> Pond { Pond { turn: 0, rings: [], leaves } }

// Whether this turn's stone has been thrown. A turn has only one.
pub fn Pond.has_new_stone(self) -> Bool { @rings.any(ring => ring.radius == 0) }

// The pond just after a throw, before the water moves.
pub fn Pond.with_stone(self, side: Side, throw: Throw) -> Pond {
  require not @has_new_stone()
  claim result.turn == @turn and result.leaves == @leaves
  claim result.rings[..@rings.size] == @rings
  claim result.rings.size == @rings.size + throw.touches(side).size
  claim every i, center in throw.touches(side) {
    spec ring = result.rings[@rings.size + i]
    ring.center == center and ring.side == side and ring.radius == 0
  }

  turn = @turn + 1
  started = rings_from(side, throw, turn)
  prove every cell: Cell {
    every radius: Radius { lone_stone.crossing(started, turn, cell, radius) <= 2 }
  } by {
    lone_stone.one_stone(side, throw, turn, cell, radius)
  }

  Pond { ..self, rings: @rings + started }
}

// Ends a turn. The rings widen, and only then are the leaves judged.
pub fn Pond.advanced(self) -> Pond {
  claim result.turn == @turn + 1 and result.rings == widened(@rings)
  claim result.leaves.size == @leaves.size
  claim every i, leaf in @leaves {
    result.leaves[i] == Leaf { ..leaf, capture: result.leaves[i].capture }
  }

  // A leaf goes to a side exactly when its rings outnumber the other side's by the leaf's weight.
  claim every i, leaf in @leaves {
    every side: Side {
      spec lead =
        strength(result.rings, side, leaf.cell) - strength(result.rings, side.other(), leaf.cell)
      if leaf.capture is none {
        (result.leaves[i].capture?.side == side) == (lead >= leaf.weight)
      }
    }
  }

  // It always takes a meeting of the winner's rings from different turns.
  claim every i, leaf in @leaves {
    if leaf.capture is none and result.leaves[i].capture is some(capture) {
      lone_stone.spans_two_turns(result.rings, capture.side, leaf.cell)
    }
  }

  // A capture bears the number of the turn on which it happened.
  claim every i, leaf in @leaves {
    if leaf.capture is none and result.leaves[i].capture is some(capture) {
      capture.turn == result.turn
    }
  }

  // Nobody ever loses a leaf that they've won.
  claim every i, leaf in @leaves { leaf.capture is none or result.leaves[i] == leaf }

  (turn, rings) = (@turn + 1, widened(@rings))
  prove every thrown: Int {
    every cell: Cell {
      every radius: Radius { lone_stone.crossing(rings, thrown, cell, radius) <= 2 }
    }
  } by {
    lone_stone.widening_adds_none(@rings, thrown, cell, radius)
  }

  prove every cell: Cell {
    every side: Side {
      strength(rings, side, cell) < 3 or lone_stone.spans_two_turns(rings, side, cell)
    }
  } by {
    lone_stone.three_rings_span_two_turns(rings, side, cell)
  }

  Pond { turn, rings, leaves: @leaves.map(leaf => leaf.judged(rings, turn)) }
}

// The pond after some turns in which nobody throws.
pub fn Pond.after(self, turns: Int) -> Pond {
  claim result.leaves.size == @leaves.size

  if turns <= 0 { copy self } else { @after(turns - 1).advanced() }
}

pub fn Pond.leaves_of(self, side: Side) -> List<Leaf> {
  claim result == @leaves.filter(leaf => leaf.belongs_to(side))

  @leaves.filter(leaf => leaf.capture?.side == side)
}

pub fn Pond.score(self, side: Side) -> Int {
  spec green = @leaves.count(leaf => leaf.belongs_to(side) and leaf.weight == 3)
  spec red = @leaves.count(leaf => leaf.belongs_to(side) and leaf.weight == 4)
  claim result == 3 * green + 4 * red

  @leaves_of(side).sum(leaf => Int(leaf.weight))
}

// No leaf scores for both sides or while it's afloat, and no turn takes points away.
pub proof fn points_are_safe(pond: Pond, side: Side) {
  spec won = pond.leaves.filter(leaf => leaf.capture is not none)
  claim pond.score(:gold) + pond.score(:violet) == won.sum(leaf => Int(leaf.weight))
  claim pond.advanced().score(side) >= pond.score(side)
}
