test "any throws make a game that ends" (seed: Int, throws: [Throw; 24]) {
  var record = Record { mode: :friends, seed }
  for throw in throws { record = record.with_throw(throw) }
  expect record.game().is_over() and record.throws.size <= 20
  expect Record { mode: :friends, seed, throws }.game() == record.game()

  // The game never ends while the water still has a leaf to give.
  expect record.game().pond.after(7).leaves == record.game().pond.leaves
}

test "the computer answers each throw, and always in the same way" (seed: Int, throw: Throw) {
  start = Record { mode: :duel(:duckling), seed }
  expect start.with_throw(throw).throws.size == 2
  expect start.with_throw(throw) == Record { ..start, throws: [throw] }.answered()
}

test "undoing a throw gives back the game before it" (seed: Int, throws: [Throw; 6]) {
  var record = Record { mode: each(Mode.friends, Mode.duel(:duckling)), seed }
  expect record.undone() is none
  for throw in throws {
    next = record.with_throw(throw)
    expect next.undone() == record
    record = next
  }
}
