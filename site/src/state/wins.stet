// The rivals that have been beaten and the puzzles that have been solved. No change to the game
// takes one back.
import storage
import ../rules/record { Mode }

live slot = storage.slot("wins", List<Mode>())

pub live modes = @slot.value

pub fn add(mode: Mode) {
  @slot.change(it => if not it.has(mode) { it.push(mode) })
}
