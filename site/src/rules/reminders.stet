// The second line of a two-stone plan, which is kept from the throw of its first until that side's
// next turn.
import ./game { Game }
import ./plans { Plan, comes_true, plans_for, take_by, takes }
import ./pond { Leaf }
import ./record { Record }
import ./stones { Side, Throw }

// `thrown` is the game up to and including the plan's first line.
pub type Reminder {
  pub readonly side: Side,
  pub readonly leaf: Leaf,
  pub readonly line: Throw,
  thrown: Record,
}

// What there is to remember, if `first` is thrown now with this leaf picked.
pub fn reminder_of(record: Record, leaf: Leaf, first: Throw) -> Reminder? {
  spec now = record.game()
  claim if now.thrower() is some(side) and now.pond.leaves.find(leaf) is some(place) {
    spec listed = plans_for(now, side, place).two_stone
    if result is some(made) {
      made.side == side
        and made.leaf == leaf
        and any plan in listed { plan.first == first and plan.second == made.line }
    } else {
      every plan in listed { plan.first != first }
    }
  } else {
    result is none
  }

  game = record.game()
  side = try game.thrower()
  two_stone = plans_for(game, side, try game.pond.leaves.find(leaf)).two_stone
  plan = try two_stone.first_where(it => it.first == first)
  thrown = Record { ..record, throws: record.throws + [first] }
  Reminder { side, leaf, line: try plan.second, thrown }
}

// The reminders once this turn's stone has been thrown. The thrower's old one goes, whatever the
// line.
pub fn after_throw(kept: [Reminder], record: Record, picked: Leaf?, line: Throw) -> List<Reminder> {
  claim every reminder: Reminder {
    result.has(reminder)
      == if reminder.side == record.game().thrower() {
        picked is some(leaf) and reminder_of(record, leaf, line) == reminder
      } else {
        kept.has(reminder)
      }
  }

  thrower = record.game().thrower()
  var reminders = kept.filter(reminder => reminder.side != thrower)
  if picked is some(leaf) and reminder_of(record, leaf, line) is some(started) {
    reminders.push(started)
  }

  reminders
}

// Whether this is the game that it was made in, on its side's next turn.
pub fn Reminder.is_due(self, record: Record) -> Bool {
  record.mode == @thrown.mode
    and record.seed == @thrown.seed
    and record.throws.starts_with(@thrown.throws)
    and record.throws.size == @thrown.throws.size + 1
    and record.game().thrower() == @side
}

// The rest of the plan. The other side has thrown since it was made, so its turn and gain are found
// afresh, and it's none if the line no longer takes the leaf.
pub fn Reminder.plan(self, game: Game) -> Plan? {
  claim if game.pond.leaves.find(@leaf) is some(place) {
    if result is some(plan) {
      plan.first == @line
        and plan.second is none
        and plan.turn is not none
        and comes_true(game, @side, place, plan)
    } else {
      not takes(game, @side, place, @line, none)
    }
  } else {
    result is none
  }

  take_by(game, @side, try game.pond.leaves.find(@leaf), @line)
}

// Whatever game a reminder is tried against, nobody sees it but the side that threw its first line,
// on that side's next turn, in the game where it was thrown. And there it's always due.
pub proof fn shows_only_to_its_thrower(record: Record, leaf: Leaf, first: Throw, later: Record) {
  spec (began, now) = (record.game(), later.game())
  spec is_same_game = later.continues(record) and later.throws.get(began.pond.turn) == first

  // The sides take turns wherever there are plans, so a side's next turn is the one after next.
  spec is_next_turn = now.pond.turn == began.pond.turn + 2 and now.thrower() == began.thrower()
  claim if reminder_of(record, leaf, first) is some(reminder) and later.game() returns _ {
    reminder.is_due(later) == (is_same_game and is_next_turn)
  }
}
