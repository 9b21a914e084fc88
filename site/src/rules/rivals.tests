import ./deal
import ./grid { Cell }
import ./pond { Leaf }

// A pond with one leaf, and with one stone left for Violet.
fn last_stone(cell: Cell, earlier: Side, first: Throw, second: Throw) -> Game {
  Game([Leaf { name: "A", cell, weight: 3 }], [earlier, earlier, :violet])
    .played(first)
    .played(second)
}

fn winner(game: Game, throw: Throw?) -> Side? {
  game.splashed(throw).after(6).leaves[0].capture?.side
}

test "a rival that thinks of every line cancels a meeting whenever a line can" {
  rival = each(Rival.otter, Rival.heron)
  var cancelled = 0
  for first in all_throws() {
    for second in all_throws() {
      game = last_stone(Cell { column: 5, row: 3 }, :gold, first, second)
      if winner(game, none) != :gold or all_throws().all(throw => winner(game, throw) == :gold) {
        continue
      }

      expect winner(game, rival.choose(game, :violet, 0)) != :gold
      cancelled += 1
    }
  }

  expect cancelled >= 10
}

test "it takes a leaf whenever a line can" (cell: Cell, first: Throw, second: Throw) {
  game = last_stone(cell, :violet, first, second)
  can_win = all_throws().any(throw => winner(game, throw) == :violet)
  expect (winner(game, Rival.otter.choose(game, :violet, 0)) == :violet) == can_win
}

fn violet_margin(gold: Rival, violet: Rival, seed: Int) -> Int {
  var game = deal.duel(seed)
  while not game.is_over() {
    throw = game.thrower()
      .map(side => (if side == :gold { gold } else { violet }).choose(game, side, seed))
    game = game.played(throw)
  }

  game.pond.score(:violet) - game.pond.score(:gold)
}

test "each rival outscores the one before it, even throwing second" {
  set_time_limit(120s)
  rank = each(1..Rival.all.size)
  margins = List.filled_by(10, seed => violet_margin(Rival.all[rank - 1], Rival.all[rank], seed))
  expect margins.sum() > 0
}
