import ../helpers/games { b_is_threatened, record_of }

// Gold's rings are round (2, 6), (4, 6), (2, 0) and (4, 0), and Violet's round (11, 8) and (9, 8).
fn dimmed_for(cell: Cell, ahead: Int) -> List<(Int, Int)> {
  pond = record_of(:friends, b_is_threatened).game().pond
  scene = Scene { pond: pond.after(ahead), pick: Pick { cell, turn: pond.turn } }
  scene.pond.rings
    .filter(ring => scene.dims(ring))
    .map(ring => (Int(ring.center.column), Int(ring.center.row)))
}

test "a pick dims the rings that will fade first, however far ahead the picture is" {
  expect dimmed_for(Cell { column: 4, row: 2 }, each(0..=3)) == [(11, 8), (9, 8)]
}

test "a pick dims a ring that has passed the leaf, or is under it now" {
  expect dimmed_for(Cell { column: 4, row: 4 }, 0) == [(2, 6), (4, 6), (11, 8)]
}
