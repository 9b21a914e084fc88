test "every puzzle can be solved, but not by most first throws" {
  set_time_limit(120s)
  puzzle = Puzzle.all[each(0..Puzzle.all.size)]
  var game = puzzle.start()
  while puzzle.given_throw(game) is some(throw) { game = game.played(throw) }
  expect game.pond.leaves.all(leaf => leaf.is_afloat())
  expect 1 <= all_throws().count(throw => puzzle.can_be_solved(game.played(throw))) <= 3
}

expect Puzzle.meet.next() == :cancel and Puzzle.harvest.next() is none
