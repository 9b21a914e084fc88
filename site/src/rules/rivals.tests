import ../helpers/games { record_of }
import ./deal
import ./grid { Cell }
import ./pond { Leaf }
import ./record { Record, Turn }

// A pond with one leaf, and with one stone left for Violet.
fn last_stone(cell: Cell, earlier: Side, first: Throw, second: Throw) -> Game {
  Game([Leaf { name: "A", cell, weight: 3 }], [earlier, earlier, :violet])
    .played(first)
    .played(second)
}

fn winner(game: Game, throw: Throw?) -> Side? {
  game.splashed(throw).after(6).leaves[0].capture?.side
}

test "a rival that thinks of every line cancels a meeting whenever a line can" {
  rival = each(Rival.otter, Rival.heron)
  var cancelled = 0
  for first in all_throws() {
    for second in all_throws() {
      game = last_stone(Cell { column: 5, row: 3 }, :gold, first, second)
      if winner(game, none) != :gold or all_throws().all(throw => winner(game, throw) == :gold) {
        continue
      }

      expect winner(game, rival.choose(game, :violet, 0)) != :gold
      cancelled += 1
    }
  }

  expect cancelled >= 10
}

test "it takes a leaf whenever a line can" (cell: Cell, first: Throw, second: Throw) {
  game = last_stone(cell, :violet, first, second)
  can_win = all_throws().any(throw => winner(game, throw) == :violet)
  expect (winner(game, Rival.otter.choose(game, :violet, 0)) == :violet) == can_win
}

fn violet_margin(gold: Rival, violet: Rival, seed: Int) -> Int {
  var game = deal.duel(seed)
  while not game.is_over() {
    throw = game.thrower()
      .map(side => (if side == :gold { gold } else { violet }).choose(game, side, seed))
    game = game.played(throw)
  }

  game.pond.score(:violet) - game.pond.score(:gold)
}

test "each rival outscores the one before it, even throwing second" {
  set_time_limit(120s)
  rank = each(1..Rival.all.size)
  margins = List.filled_by(10, seed => violet_margin(Rival.all[rank - 1], Rival.all[rank], seed))
  expect margins.sum() > 0
}

// Violet's turns in a whole duel, played as the page plays it, with the Otter throwing for Gold.
fn answers_of(rival: Rival, seed: Int) -> List<Turn> {
  var duel = Record { mode: :duel(rival), seed }
  while not duel.game().is_over() {
    duel = duel.with_throw(Rival.otter.choose(duel.game(), :gold, seed))
  }

  duel.turns().filter(turn => turn.before.thrower() == :violet)
}

// The points that a side will gain if nobody throws. This moves the water, and reads no forecast.
fn gain(pond: Pond, side: Side) -> Int { pond.after(6).score(side) - pond.score(side) }

test "in a duel, a rival with no leaf to win cancels all that's due, if one of its lines can" {
  set_time_limit(120s)
  rival = each(Rival.duckling, Rival.frog, Rival.otter)
  var cancelled = 0
  for seed in 0..30 {
    for turn in answers_of(rival, seed) {
      game = turn.before
      if gain(game.pond, :gold) == 0 { continue }
      ponds = rival.considered(game.pond.turn, seed).map(line => game.splashed(line))
      if ponds.any(pond => gain(pond, :violet) > 0) or ponds.all(pond => gain(pond, :gold) > 0) {
        continue
      }

      expect gain(game.splashed(turn.throw), :gold) == 0
      cancelled += 1
    }
  }

  expect cancelled >= 10
}

// Violet's lead, in which a point counts 3 if another stone comes before it's won, and otherwise 5.
fn plain_lead(pond: Pond) -> Int {
  (soon, late) = (pond.after(if pond.turn >= 19 { 6 } else { 1 }), pond.after(6))
  sure = soon.score(:violet) - soon.score(:gold)
  5 * sure + 3 * (late.score(:violet) - late.score(:gold) - sure)
}

fn plain_rating(rival: Rival, game: Game, line: Throw?) -> Int? {
  if rival != :heron { return plain_lead(game.splashed(line)) }
  next = game.played(line)
  all_throws().map(reply => plain_lead(next.splashed(reply))).min()
}

test "in a duel, a rival answers a meeting with the line that the water shows to be its best" {
  set_time_limit(120s)
  rival = Rival.all[each(0..Rival.all.size)]
  var cancelled = 0
  for seed in 0..10 {
    for turn in answers_of(rival, seed) {
      game = turn.before
      if gain(game.pond, :gold) == 0 { continue }
      ratings =
        rival.considered(game.pond.turn, seed).filter_map(line => plain_rating(rival, game, line))
      expect plain_rating(rival, game, turn.throw) == ratings.max()
      if gain(game.splashed(turn.throw), :gold) < gain(game.pond, :gold) { cancelled += 1 }
    }
  }

  expect cancelled >= 3
}

test "a rival whose last stone can win the duel doesn't settle for a draw" {
  duel = each(
    record_of(
      :duel(:otter),
      "6/5 4/5 6/5 7/4 7/5 2/5 6/5 4/5 3/5 3/4 3/4 4/3 7/5 5/4 1/4 2/5 3/5 4/5 5/4",
      seed: 312,
    ),
    record_of(
      :duel(:heron),
      "6/5 6/5 6/5 2/5 3/5 3/5 6/5 6/4 3/5 2/5 3/3 2/5 9/5 8/4 5/5 6/5 4/5 2/5 7/5",
      seed: 217,
    ),
  )
  expect duel.answered().game().leader() == :violet
}

test "the hint for your last stone wins the duel, if a line is sure to" {
  duel = record_of(
    :duel(:heron),
    "5/5 6/5 7/5 6/4 5/4 4/5 5/5 5/5 8/5 3/4 4/5 6/4 5/5 5/5 3/3 3/5 2/3 5/5",
    seed: 78,
  )
  expect duel.hint() is some(line) and duel.with_throw(line).is_won()
}
