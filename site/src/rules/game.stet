// Whose turn it is, and when a game ends.
import ./forecast { forecast, schedule }
import ./pond { Leaf, Pond }
import ./rings { favored_by }
import ./stones { Side, Throw }

// `order` says who throws on each turn.
pub type Game { pub readonly pond: Pond, order: List<Side> }
  // The water moves after every throw, so nobody ever throws twice in a turn.
  claim not @pond.has_new_stone()

pub fn Game.new(leaves: [Leaf], order: [Side]) -> Game { Game { pond: Pond(leaves), order } }

pub fn Game.stones_left(self, side: Side) -> Int {
  @order[min(@pond.turn, @order.size)..].count(thrower => thrower == side)
}

// Once the stones have run out, the water goes on moving for as long as it has a leaf to lift.
pub fn Game.is_over(self) -> Bool {
  if not @pond.leaves.any(leaf => leaf.is_afloat()) { return true }
  @pond.turn >= @order.size and schedule(forecast(@pond)).is_empty()
}

pub fn Game.thrower(self) -> Side? {
  if @is_over() { none } else { @order.get(@pond.turn) }
}

// The pond as it would be just after this turn's throw, before the water moves.
pub fn Game.splashed(self, throw: Throw?) -> Pond {
  (some(side), some(stone)) = (@thrower(), throw) else return @pond
  @pond.with_stone(side, stone)
}

// Plays one turn, with or without a stone.
pub fn Game.played(self, throw: Throw?) -> Game {
  claim result.pond == @splashed(throw).advanced() and result.order == @order

  Game { ..self, pond: @splashed(throw).advanced() }
}

// Whoever has more points. It's none for a tie.
pub fn Game.leader(self) -> Side? {
  claim every side: Side {
    (result == side) == (@pond.score(side) > @pond.score(side.other()))
  }

  favored_by(@pond.score(:gold) - @pond.score(:violet))
}
