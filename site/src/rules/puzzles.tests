import ../helpers/games { throw_of }
import ./pond { Capture, Leaf }

test "every puzzle can be solved, but not by most first throws" {
  set_time_limit(120s)
  puzzle = Puzzle.all[each(0..Puzzle.all.size)]
  var game = puzzle.start()
  while puzzle.given_throw(game) is some(throw) { game = game.played(throw) }
  expect game.pond.leaves.all(leaf => leaf.is_afloat())
  expect 1 <= all_throws().count(throw => puzzle.can_be_solved(game.played(throw))) <= 3
}

expect Puzzle.meet.next() == :cancel and Puzzle.harvest.next() is none

// A game in which each side has taken this many leaves, and one more is afloat.
fn having_taken(gold: Int, violet: Int, stones: [Side] = []) -> Game {
  afloat = Leaf { name: "A", cell: Cell { column: 0, row: 0 }, weight: 3 }
  winners = [Side.gold].repeat(gold) + [Side.violet].repeat(violet)
  Game(
    winners.map(side => Leaf { ..afloat, capture: Capture { side, turn: 0 } }) + [afloat],
    stones,
  )
}

test "a puzzle is solved at its goal, but not a leaf short, with a leaf lost, or before its end" {
  // These are the numbers of leaves that the briefs ask for.
  (puzzle, goal) = each(
    (Puzzle.meet, 1),
    (Puzzle.cancel, 0),
    (Puzzle.pair, 2),
    (Puzzle.tables, 2),
    (Puzzle.crosswind, 3),
    (Puzzle.harvest, 6),
  )
  for taken in 0..=7 {
    expect puzzle.is_solved(having_taken(taken, 0)) == (taken >= goal)
    expect not puzzle.is_solved(having_taken(taken, 1))
    expect not puzzle.is_solved(having_taken(taken, 0, stones: [:gold]))
  }
}

// How a puzzle that has one throw of yours ends.
fn ending(puzzle: Puzzle, yours: Throw) -> Game {
  var game = puzzle.start()
  while not game.is_over() { game = game.played(puzzle.given_throw(game) else yours) }
  game
}

fn tally(game: Game) -> (Int, Int) {
  (game.pond.leaves_of(:gold).size, game.pond.leaves_of(:violet).size)
}

test "a throw that falls a leaf short, or lets the rival have one, doesn't solve it" {
  solved = ending(:tables, throw_of("4/5"))
  expect tally(solved) == (2, 0) and Puzzle.tables.is_solved(solved)
  short = ending(:tables, throw_of("1/4"))
  expect tally(short) == (1, 0) and not Puzzle.tables.is_solved(short)
  shared = ending(:tables, throw_of("2/4"))
  expect tally(shared) == (2, 1) and not Puzzle.tables.is_solved(shared)
}

// The throws that a brief announces, each of which it writes as "square 8 with stride 3".
fn announced(brief: Str) -> List<Throw> {
  parts = brief.split_text("square ").list()
  parts[1..].map(part => {
    expect part[1..].starts_with(" with stride ")
    Throw { row: Int(part[0] - '1'), stride: Int(part[14] - '0') }
  })
}

test "once you've thrown, a puzzle's rival makes just the throws that its brief announces" {
  puzzle = Puzzle.all[each(0..Puzzle.all.size)]
  yours = all_throws()[each(0..27)]
  var game = puzzle.start(), answers = List<Throw>()
  while puzzle.given_throw(game) is some(opening) { game = game.played(opening) }
  while game.thrower() is some(side) {
    given = puzzle.given_throw(game)
    expect (given is none) == (side == :gold)
    if given is some(answer) { answers.push(answer) }
    game = game.played(given else yours)
  }

  expect answers == announced(brief_of(puzzle))
}
