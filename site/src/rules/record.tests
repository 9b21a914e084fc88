test "any throws make a game that ends" (seed: Int, throws: [Throw; 24]) {
  var record = Record { seed }
  for throw in throws { record = record.with_throw(throw) }
  expect record.game().is_over() and record.throws.size <= 20
  expect Record { seed, throws }.game() == record.game()

  // The game never ends while the water still has a leaf to give.
  expect record.game().pond.after(7).leaves == record.game().pond.leaves
}
