test "any throws make a game that ends" (seed: Int, throws: [Throw; 24]) {
  var record = Record { mode: :friends, seed }
  for throw in throws { record = record.with_throw(throw) }
  expect record.game().is_over() and record.throws.size <= 20
  expect Record { mode: :friends, seed, throws }.game() == record.game()

  // The game never ends while the water still has a leaf to give.
  expect record.game().pond.after(7).leaves == record.game().pond.leaves
}

test "the computer answers each throw, and always in the same way" (seed: Int, throw: Throw) {
  start = Record { mode: :duel(:duckling), seed }
  expect start.with_throw(throw).throws.size == 2
  expect start.with_throw(throw) == Record { ..start, throws: [throw] }.answered()
}

test "undoing a throw gives back the game before it" (seed: Int, throws: [Throw; 6]) {
  var record = Record { mode: each(Mode.friends, Mode.duel(:duckling)), seed }
  expect record.undone() is none
  for throw in throws {
    next = record.with_throw(throw)
    expect next.undone() == record
    record = next
  }
}

test "a duel counts as won only once it's over, and only by the side that's ahead" {
  // Gold takes one leaf on turn 4, and after that neither side lifts anything.
  rows: List<Int> = [6, 8] + [0, 8].repeat(9)
  throws = rows.map(row => Throw { row, stride: 3 })
  won = Record { mode: :duel(:otter), seed: 1, throws }
  expect won.is_won() and not Record { ..won, throws: throws[..6] }.is_won()

  var lost = Record { ..won, throws: [] }
  for _ in 0..10 { lost = lost.with_throw(Throw { row: 0, stride: 3 }) }
  expect lost.game().is_over() and lost.game().leader() == :violet and not lost.is_won()
}
