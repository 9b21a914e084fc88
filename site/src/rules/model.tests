// A slow, plain model of a duel, written from the README's rules. It keeps no rings, and works each
// figure out from the list of throws. It mustn't call the game's code, which it's there to check.
import ./grid { Cell }
import ./plans { Plan, Plans }
import ./pond { Capture, Leaf }
import ./stones { Side, Throw }

// How many gold rings, and how many violet, are under a cell at the end of a turn. Nobody
// throws on the turn after the last of `throws`, and `later` is thrown on the turn after that.
pub fn rings_under(throws: [Throw], cell: Cell, turn: Int, later: Throw? = none) -> (Int, Int) {
  var gold = 0, violet = 0
  for earlier in 0..throws.size + 2 {
    throw = (if earlier > throws.size { later } else { throws.get(earlier) }) else continue
    radius = turn - earlier
    if radius < 1 or radius > 6 { continue }
    is_gold = earlier % 2 == 0
    var column = if is_gold { -1 } else { 14 }
    for hop in reverse 2..=throw.stride {
      column += if is_gold { hop } else { -hop }
      if F64(column - cell.column).hypot(F64(throw.row - cell.row)).round() == F64(radius) {
        if is_gold { gold += 1 } else { violet += 1 }
      }
    }
  }

  (gold, violet)
}

// Who has a leaf at the end of a turn, and since when.
pub fn capture_by(throws: [Throw], leaf: Leaf, last_turn: Int, later: Throw? = none) -> Capture? {
  for turn in 1..=last_turn {
    (gold, violet) = rings_under(throws, leaf.cell, turn, later: later)
    if gold - violet >= leaf.weight { return Capture { side: :gold, turn } }
    if violet - gold >= leaf.weight { return Capture { side: :violet, turn } }
  }

  none
}

// Who gets each leaf in the end.
fn final_captures(throws: [Throw], leaves: [Leaf], later: Throw? = none) -> List<Capture?> {
  leaves.map(leaf => capture_by(throws, leaf, throws.size + 8, later: later))
}

fn lead_of(side: Side, leaves: [Leaf], captures: [Capture?]) -> Int {
  var lead = 0
  for i, leaf in leaves {
    if captures[i] is some(capture) {
      lead += if capture.side == side { leaf.weight } else { -leaf.weight }
    }
  }

  lead
}

fn is_better(a: Plan, b: Plan) -> Bool {
  if a.gain != b.gain { a.gain > b.gain } else { (a.turn else 0) < (b.turn else 0) }
}

// Plans are found in the order of their lines, so each goes behind all that are as good.
fn file(edit group: List<Plan>, plan: Plan) {
  group.insert(group.count(other => not is_better(plan, other)), plan)
}

// The list for a leaf, for the side that throws next.
pub fn plans(throws: [Throw], leaves: [Leaf], picked: Int) -> Plans {
  me = if throws.size % 2 == 0 { Side.gold } else { Side.violet }
  lines = List.filled_by(27, i => Throw { row: i / 3, stride: 3 + i % 3 })
  idle = final_captures(throws, leaves)
  was = idle[picked]
  due: Int? = if was is some(capture) and capture.side == me { capture.turn } else { none }

  var takes = List<Plan>(), saves = List<Plan>(), two_stone = List<Plan>()
  for first in lines {
    ending = final_captures(throws + [first], leaves)
    gain = lead_of(me, leaves, ending) - lead_of(me, leaves, idle)
    if ending[picked] is some(now) {
      if now.side == me and now.turn < (due else 99) {
        file(edit takes, Plan { first, second: none, turn: now.turn, gain })
      }
    } else if was is not none and due is none {
      file(edit saves, Plan { first, second: none, turn: none, gain })
    }
  }

  if takes.is_empty() and due is none and throws.size + 3 <= 20 {
    for first in lines {
      var ways = List<Plan>()
      for second in lines {
        now = capture_by(throws + [first], leaves[picked], throws.size + 9, later: second)
          else continue
        if now.side != me { continue }
        ending = final_captures(throws + [first], leaves, later: second)
        gain = lead_of(me, leaves, ending) - lead_of(me, leaves, idle)
        file(edit ways, Plan { first, second, turn: now.turn, gain })
      }

      if ways.first() is some(best) { file(edit two_stone, best) }
    }
  }

  Plans { due, takes, saves, two_stone }
}

// What a reminder of this line offers to the side that throws next.
pub fn finish(throws: [Throw], leaves: [Leaf], picked: Int, line: Throw) -> Plan? {
  me = if throws.size % 2 == 0 { Side.gold } else { Side.violet }
  (idle, ending) = (final_captures(throws, leaves), final_captures(throws + [line], leaves))
  now = try ending[picked]
  if now.side != me { return none }
  gain = lead_of(me, leaves, ending) - lead_of(me, leaves, idle)
  Plan { first: line, second: none, turn: now.turn, gain }
}
