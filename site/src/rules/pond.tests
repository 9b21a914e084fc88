// The leaf is three cells from both touches of `far`, and one cell from both of `near`.
const far = Throw { row: 1, stride: 3 }
const near = Throw { row: 4, stride: 3 }

fn one_leaf(weight: Weight) -> Pond {
  Pond([Leaf { name: "A", cell: Cell { column: 3, row: 4 }, weight }])
}

test "rings widen by a cell each turn, and fade after the sixth" {
  pond = Pond([]).with_stone(:gold, far)
  for turns in 0..=6 {
    expect pond.after(turns).rings.map(ring => Int(ring.radius)) == [turns, turns]
  }

  expect pond.after(7).rings.is_empty()
}

test "rings from two turns lift a leaf when they arrive together" {
  pond = one_leaf(4).with_stone(:gold, far).after(2).with_stone(:gold, near).advanced()
  expect pond.leaves[0].capture == Capture { side: :gold, turn: 3 }
  expect (pond.score(:gold), pond.score(:violet)) == (4, 0)
}

test "the same rings do nothing if they arrive a turn apart" {
  pond = one_leaf(3).with_stone(:gold, far).after(1).with_stone(:gold, near).after(7)
  expect pond.leaves[0].is_afloat()
}

test "an opposing ring is taken off before the leaf is judged" {
  weight: Weight = each(3, 4)

  // The third touch of Violet's stone is two cells from the leaf, so it leaves a net wave of three.
  answered = one_leaf(weight)
    .with_stone(:gold, far)
    .advanced()
    .with_stone(:violet, Throw { row: 6, stride: 5 })
  pond = answered.advanced().with_stone(:gold, near).advanced()
  expect wave(pond.rings, pond.leaves[0].cell) == 3
  expect pond.leaves[0].is_afloat() == (weight == 4)
}
