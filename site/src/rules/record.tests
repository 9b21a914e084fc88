import ./forecast { forecast }
import ./model

test "any throws make a game that ends" (seed: Int, throws: [Throw; 24]) {
  var record = Record { mode: :friends, seed }
  for throw in throws { record = record.with_throw(throw) }
  expect record.game().is_over() and record.throws.size <= 20
  expect Record { mode: :friends, seed, throws }.game() == record.game()

  // The game never ends while the water still has a leaf to give.
  expect record.game().pond.after(7).leaves == record.game().pond.leaves
}

test "the computer answers each throw, and always in the same way" (seed: Int, throw: Throw) {
  start = Record { mode: :duel(:duckling), seed }
  expect start.with_throw(throw).throws.size == 2
  expect start.with_throw(throw) == Record { ..start, throws: [throw] }.answered()
}

test "undoing a throw gives back the game before it" (seed: Int, throws: [Throw; 6]) {
  var record = Record { mode: each(Mode.friends, Mode.duel(:duckling)), seed }
  expect record.undone() is none
  for throw in throws {
    next = record.with_throw(throw)
    expect next.undone() == record
    record = next
  }
}

test "a duel counts as won only once it's over, and only by the side that's ahead" {
  // Gold takes one leaf on turn 4, and after that neither side lifts anything.
  rows: List<Int> = [6, 8] + [0, 8].repeat(9)
  throws = rows.map(row => Throw { row, stride: 3 })
  won = Record { mode: :duel(:otter), seed: 1, throws }
  expect won.is_won() and not Record { ..won, throws: throws[..6] }.is_won()

  var lost = Record { ..won, throws: [] }
  for _ in 0..10 { lost = lost.with_throw(Throw { row: 0, stride: 3 }) }
  expect lost.game().is_over() and lost.game().leader() == :violet and not lost.is_won()
}

fn expect_as_modeled(record: Record) {
  for turn in record.turns() {
    thrown = record.throws.first_items(turn.number())
    for outlook in forecast(turn.after.pond) {
      leaf = outlook.leaf
      expect leaf.capture == model.capture_by(thrown, leaf, turn.number())
      expect outlook.capture == model.capture_by(thrown, leaf, 30)
      for i, swell in outlook.swells {
        expect (swell.gold, swell.violet)
          == model.rings_under(thrown, leaf.cell, turn.number() + i + 1)
      }
    }
  }

  end = record.game()
  expect end.is_over()
  for leaf in end.pond.leaves {
    expect leaf.capture == model.capture_by(record.throws, leaf, 30)
  }
}

test "every turn and forecast of a duel is as a plain model has it" (
  seed: Int,
  throws: [Throw; 20],
) {
  expect_as_modeled(Record { mode: :friends, seed, throws })
}

// Random throws seldom meet, so these games are the ones with many captures and cancellations.
test "so is every turn and forecast of a well-played duel" {
  var taken = 0
  for seed in 0..20 {
    var record = Record { mode: :duel(:frog), seed }
    while not record.game().is_over() {
      record = record.with_throw(Rival.frog.choose(record.game(), :gold, seed))
    }

    expect_as_modeled(record)
    taken += record.game().pond.leaves.count(leaf => not leaf.is_afloat())
  }

  expect taken >= 40
}
