// A slow, plain model of a duel, written from the README's rules. It keeps no rings, and works each
// figure out from the list of throws. It mustn't call the game's code, which it's there to check.
import ./grid { Cell }
import ./pond { Capture, Leaf }
import ./stones { Side, Throw }

// How many gold rings, and how many violet, are under a cell at the end of a turn.
pub fn rings_under(throws: [Throw], cell: Cell, turn: Int) -> (Int, Int) {
  var gold = 0, violet = 0
  for earlier, throw in throws {
    radius = turn - earlier
    if radius < 1 or radius > 6 { continue }
    is_gold = earlier % 2 == 0
    var column = if is_gold { -1 } else { 14 }
    for hop in reverse 2..=throw.stride {
      column += if is_gold { hop } else { -hop }
      if F64(column - cell.column).hypot(F64(throw.row - cell.row)).round() == F64(radius) {
        if is_gold { gold += 1 } else { violet += 1 }
      }
    }
  }

  (gold, violet)
}

// Who has a leaf at the end of a turn, and since when.
pub fn capture_by(throws: [Throw], leaf: Leaf, last_turn: Int) -> Capture? {
  for turn in 1..=last_turn {
    (gold, violet) = rings_under(throws, leaf.cell, turn)
    if gold - violet >= leaf.weight { return Capture { side: :gold, turn } }
    if violet - gold >= leaf.weight { return Capture { side: :violet, turn } }
  }

  none
}
