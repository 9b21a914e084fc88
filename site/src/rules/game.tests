import ./grid { Cell }

const near_leaf = Leaf { name: "A", cell: Cell { column: 3, row: 4 }, weight: 4 }
const far_leaf = Leaf { name: "B", cell: Cell { column: 13, row: 8 }, weight: 3 }

fn short(row: grid.Row) -> Throw { Throw { row, stride: 3 } }

test "the sides throw in order until their stones are gone" {
  start = Game([near_leaf], [:gold, :violet, :gold])
  expect (start.thrower(), start.stones_left(:gold)) == (some(Side.gold), 2)
  second = start.played(short(0))
  expect (second.thrower(), second.stones_left(:gold)) == (some(Side.violet), 1)
  end = second.played(short(0)).played(short(0))
  expect end.is_over() and end.thrower() is none and end.leader() is none
}

test "a meeting that's due after the last stone still counts" {
  start = Game([near_leaf, far_leaf], [:gold, :violet, :gold])
  waiting = start.played(short(0)).played(short(0)).played(short(2))
  expect waiting.thrower() is none and not waiting.is_over()
  expect waiting.played(none).is_over() and waiting.played(none).leader() == :gold
}

test "the game ends with its last leaf, even if there are stones left" {
  end = Game([near_leaf], [:gold, :gold, :violet]).played(short(2)).played(short(4))
  expect end.is_over() and end.thrower() is none
}

fn won(side: Side, weight: pond.Weight) -> Leaf {
  Leaf { ..near_leaf, weight, capture: pond.Capture { side, turn: 0 } }
}

test "points decide who leads, and not the number of leaves" {
  level = Game([won(:gold, 3)].repeat(4) + [won(:violet, 4)].repeat(3) + [far_leaf], [])
  expect (level.pond.score(:gold), level.pond.score(:violet)) == (12, 12) and level.leader() is none
  expect Game([won(:gold, 3), won(:violet, 4)], []).leader() == :violet
}
