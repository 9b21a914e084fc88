import ./stones { Throw }

// Two rings are four cells from the leaf, and two more that start two turns later are two away.
fn threat() -> Pond {
  pond = Pond([Leaf { name: "A", cell: Cell { column: 3, row: 4 }, weight: 4 }])
  first = pond.with_stone(:gold, Throw { row: 0, stride: 3 }).after(2)
  first.with_stone(:gold, Throw { row: 2, stride: 3 }).advanced()
}

test "a meeting is scheduled before it happens" {
  outlooks = forecast(threat())
  expect outlooks[0].swells.map(swell => swell.net()) == [4, 0, 0, 0, 0, 0]
  expect schedule(outlooks) == [Meeting { leaf: threat().leaves[0], side: :gold, turn: 4 }]
  expect schedule(forecast(threat().advanced())).is_empty()
}

test "an opposing ring takes a meeting off the schedule" {
  outlooks = forecast(threat().with_stone(:violet, Throw { row: 4, stride: 5 }))
  expect outlooks[0].swells[0] == Swell { gold: 4, violet: 1 }
  expect outlooks[0].swells.map(swell => swell.net()) == [3, -1, -1, 0, 0, -1]
  expect schedule(outlooks).is_empty()
}

test "a ring that will fade on its way isn't forecast" {
  pond = Pond([Leaf { name: "A", cell: Cell { column: 11, row: 0 }, weight: 3 }])
  outlooks = forecast(pond.with_stone(:gold, Throw { row: 0, stride: 3 }).after(3))
  expect outlooks[0].swells.all(swell => swell.is_calm())
}
