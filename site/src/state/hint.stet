// Hint chooses a line, or finds that a puzzle has none.
import ./aim
import ./session

// Whether Hint has found that the puzzle can't be solved from this position.
pub var is_dead_end = false

pub fn ask() {
  if session.record.hint() is some(throw) { aim.choose(throw) } else { @is_dead_end = true }
}

pub fn clear() { @is_dead_end = false }
