import ../helpers/games { quiet_game, record_of, throw_of }
import ./forecast { forecast }
import ./model
import ./stones

test "any throws make a game that ends" (seed: Int, throws: [Throw; 24]) {
  var record = Record { mode: :friends, seed }
  for throw in throws { record = record.with_throw(throw) }
  expect record.game().is_over() and record.throws.size <= 20
  expect Record { mode: :friends, seed, throws }.game() == record.game()

  // The game never ends while the water still has a leaf to give.
  expect record.game().pond.after(7).leaves == record.game().pond.leaves
}

test "the computer answers each throw, and always in the same way" (seed: Int, throw: Throw) {
  start = Record { mode: :duel(:duckling), seed }
  expect start.with_throw(throw).throws.size == 2
  expect start.with_throw(throw) == Record { ..start, throws: [throw] }.answered()
}

test "undoing a throw gives back the game before it" (seed: Int, throws: [Throw; 6]) {
  var record = Record { mode: each(Mode.friends, Mode.duel(:duckling)), seed }
  expect record.undone() is none
  for throw in throws {
    next = record.with_throw(throw)
    expect next.undone() == record
    record = next
  }
}

test "a duel counts as won only once it's over, and only by the side that's ahead" {
  won = record_of(:duel(:otter), quiet_game(20))
  expect won.is_won() and not record_of(:duel(:otter), quiet_game(6)).is_won()

  var lost = record_of(:duel(:otter))
  for _ in 0..10 { lost = lost.with_throw(throw_of("1/3")) }
  expect lost.game().is_over() and lost.game().leader() == :violet and not lost.is_won()
}

fn expect_as_modeled(record: Record) {
  for turn in record.turns() {
    thrown = record.throws.first_items(turn.number())
    for outlook in forecast(turn.after.pond) {
      leaf = outlook.leaf
      expect leaf.capture == model.capture_by(thrown, leaf, turn.number())
      expect outlook.capture == model.capture_by(thrown, leaf, 30)
      for i, swell in outlook.swells {
        expect (swell.gold, swell.violet)
          == model.rings_under(thrown, leaf.cell, turn.number() + i + 1)
      }
    }
  }

  end = record.game()
  expect end.is_over()
  for leaf in end.pond.leaves {
    expect leaf.capture == model.capture_by(record.throws, leaf, 30)
  }
}

test "every turn and forecast of a duel is as a plain model has it" (
  seed: Int,
  throws: [Throw; 20],
) {
  expect_as_modeled(Record { mode: :friends, seed, throws })
}

// Random throws seldom meet, so these games are the ones with many captures and cancellations.
test "so is every turn and forecast of a well-played duel" {
  var taken = 0
  for seed in 0..20 {
    var record = Record { mode: :duel(:frog), seed }
    while not record.game().is_over() {
      record = record.with_throw(Rival.frog.choose(record.game(), :gold, seed))
    }

    expect_as_modeled(record)
    taken += record.game().pond.leaves.count(leaf => not leaf.is_afloat())
  }

  expect taken >= 40
}

// Plays out every way in which a puzzle can go on, a turn at a time, and says whether one solves
// it. Wherever it's your throw, the hint has to be the first line that leads to a solution.
fn expect_right_hints(puzzle: Puzzle, game: Game, throws: [Throw]) -> Bool {
  if game.is_over() { return puzzle.is_solved(game) }
  if game.thrower() is none { return expect_right_hints(puzzle, game.played(none), throws) }
  if puzzle.given_throw(game) is some(given) {
    return expect_right_hints(puzzle, game.played(given), throws + [given])
  }

  good = stones.all_throws()
    .filter(line => expect_right_hints(puzzle, game.played(line), throws + [line]))
  expect Record { mode: :puzzle(puzzle), seed: 1, throws }.hint() == good.first()
  not good.is_empty()
}

test "wherever a puzzle has got to, the hint is the first line that can solve it, if any can" {
  set_time_limit(120s)
  puzzle = Puzzle.all[each(0..Puzzle.all.size)]
  expect expect_right_hints(puzzle, puzzle.start(), [])
}
