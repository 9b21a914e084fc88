test "pointing where a stone sinks chooses that throw" (side: Side, throw: Throw, stride: Stride) {
  expect throw_toward(sinks_at(side, throw), side, stride) == throw
}

test "pointing at a bank square keeps the stride" (side: Side, throw: Throw) {
  expect throw_toward(bank_square(side, throw.row), side, throw.stride) == throw
}

expect throw_toward(Point { x: 5000.0, y: -50.0 }, :gold, 3) == Throw { row: 0, stride: 5 }
expect from_canvas(Point { x: 0.0, y: 200.0 }, Point { x: 100.0, y: 200.0 }) == Point {}
