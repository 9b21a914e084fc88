// The offer to learn with the first puzzle.
import ./saving
import ./session
import ./wins

// The puzzle starts with no warning, so it's offered only while there's no throw to lose.
pub live is_offered = session.record.mode is not :puzzle(_)
  and session.record.throws.is_empty()
  and wins.modes.is_empty()

pub fn start() {
  if not saving.catch_up() { session.start(:puzzle(:meet)) }
}
