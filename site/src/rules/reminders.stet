// The second line of a two-stone plan, which is kept from the throw of its first until that side's
// next turn.
import ./game { Game }
import ./plans { Plan, plans_for, take_by }
import ./pond { Leaf }
import ./record { Record }
import ./stones { Side, Throw }

// `thrown` is the game up to and including the plan's first line.
pub type Reminder {
  pub readonly side: Side,
  pub readonly leaf: Leaf,
  pub readonly line: Throw,
  thrown: Record,
}

// What there is to remember, if `first` is thrown now with this leaf picked.
pub fn reminder_of(record: Record, leaf: Leaf, first: Throw) -> Reminder? {
  game = record.game()
  side = try game.thrower()
  two_stone = plans_for(game, side, try game.pond.leaves.find(leaf)).two_stone
  plan = try two_stone.first_where(it => it.first == first)
  thrown = Record { ..record, throws: record.throws + [first] }
  Reminder { side, leaf, line: try plan.second, thrown }
}

// The reminders once this turn's stone has been thrown. The thrower's old one goes, whatever the
// line.
pub fn after_throw(kept: [Reminder], record: Record, picked: Leaf?, line: Throw) -> List<Reminder> {
  thrower = record.game().thrower()
  var reminders = kept.filter(reminder => reminder.side != thrower)
  if picked is some(leaf) and reminder_of(record, leaf, line) is some(started) {
    reminders.push(started)
  }

  reminders
}

// Whether this is the game that it was made in, on its side's next turn.
pub fn Reminder.is_due(self, record: Record) -> Bool {
  record.mode == @thrown.mode
    and record.seed == @thrown.seed
    and record.throws.starts_with(@thrown.throws)
    and record.throws.size == @thrown.throws.size + 1
    and record.game().thrower() == @side
}

// The rest of the plan. The other side has thrown since it was made, so its turn and gain are found
// afresh, and it's none if the line no longer takes the leaf.
pub fn Reminder.plan(self, game: Game) -> Plan? {
  take_by(game, @side, try game.pond.leaves.find(@leaf), @line)
}
