// Whose turn it is, and when a game ends.
import ./forecast { forecast, schedule }
import ./pond { Leaf, Pond }
import ./rings { favored_by, rings_from }
import ./stones { Side, Throw }

// `order` says who throws on each turn.
pub type Game { pub readonly pond: Pond, pub readonly order: List<Side> }
  // The water moves after every throw, so nobody ever throws twice in a turn.
  claim not @pond.has_new_stone()
  claim @pond.turn >= 0
  // Every ring is from a turn that had a stone, and belongs to the side whose turn that was.
  claim every ring in @pond.rings {
    1 <= ring.turn <= @order.size and ring.side == @order[ring.turn - 1]
  }

pub fn Game.new(leaves: [Leaf], order: [Side]) -> Game { Game { pond: Pond(leaves), order } }

pub fn Game.stones_left(self, side: Side) -> Int {
  spec thrown = @order.first_items(@pond.turn).count(thrower => thrower == side)
  claim result + thrown == @order.count(thrower => thrower == side)

  @order[min(@pond.turn, @order.size)..].count(thrower => thrower == side)
}

// Once the stones have run out, the water goes on moving for as long as it has a leaf to lift.
pub fn Game.is_over(self) -> Bool {
  if not @pond.leaves.any(leaf => leaf.is_afloat()) { return true }
  @pond.turn >= @order.size and schedule(forecast(@pond)).is_empty()
}

pub fn Game.thrower(self) -> Side? {
  claim (result is none) == (@is_over() or @pond.turn >= @order.size)
  claim if result is some(side) { side == @order[@pond.turn] }

  if @is_over() { none } else { @order.get(@pond.turn) }
}

// The pond as it would be just after this turn's throw, before the water moves.
pub fn Game.splashed(self, throw: Throw?) -> Pond {
  claim result.turn == @pond.turn and result.leaves == @pond.leaves

  // It adds this stone's rings and no others, for the side whose turn it is.
  claim if throw is some(stone) and not @is_over() and @pond.turn < @order.size {
    result.rings == @pond.rings + rings_from(@order[@pond.turn], stone, @pond.turn + 1)
  } else {
    result.rings == @pond.rings
  }

  (some(side), some(stone)) = (@thrower(), throw) else return @pond
  @pond.with_stone(side, stone)
}

// Plays one turn, with or without a stone.
pub fn Game.played(self, throw: Throw?) -> Game {
  claim result.pond == @splashed(throw).advanced() and result.order == @order

  Game { ..self, pond: @splashed(throw).advanced() }
}

// Whoever has more points. It's none for a tie.
pub fn Game.leader(self) -> Side? {
  claim every side: Side {
    (result == side) == (@pond.score(side) > @pond.score(side.other()))
  }

  favored_by(@pond.score(:gold) - @pond.score(:violet))
}
