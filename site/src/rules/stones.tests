fn touched_columns(side: Side, stride: Stride) -> List<Int> {
  Throw { row: 0, stride }.touches(side).map(cell => Int(cell.column))
}

expect touched_columns(:gold, 3) == [2, 4]
expect touched_columns(:gold, 5) == [4, 8, 11, 13]
expect touched_columns(:violet, 4) == [10, 7, 5]
expect Set.of(all_throws()).size == 27

test "both banks have the same throws" (throw: Throw) {
  mirrored = Throw { ..throw, row: 8 - throw.row }
  expect throw.touches(:gold).map(cell => cell.opposite()) == mirrored.touches(:violet)
}
