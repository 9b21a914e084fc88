test "every deal has ten leaves that don't touch, and is the same from both banks" (seed: Int) {
  leaves = duel(seed).pond.leaves
  expect leaves.map(leaf => leaf.name).join("") == "ABCDEFGHJK"
  expect leaves.sum(leaf => Int(leaf.weight)) == 32
  for leaf in leaves {
    expect leaves.any(twin => twin.cell == leaf.cell.opposite() and twin.weight == leaf.weight)
    expect leaves.count(other => distance(other.cell, leaf.cell) <= 1) == 1
  }
}

expect duel(1) != duel(2)
