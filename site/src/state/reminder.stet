// Each side's reminder of a plan that it has begun. These aren't saved, so they're this tab's
// alone.
import ../rules/reminders { Reminder, after_throw }
import ../rules/stones { Throw }
import ./pick
import ./session

var kept = List<Reminder>()

pub live due: Reminder? = if session.player is none {
  none
} else {
  @kept.first_where(it => it.is_due(session.record))
}

// This reads the game and the pick, so it has to come before the throw changes them.
pub fn before_throwing(throw: Throw) {
  @kept = after_throw(@kept, session.record, pick.leaf, throw)
}

pub fn clear() { @kept = [] }
