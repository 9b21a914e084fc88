// The line that a player is thinking of.
import ../rules/grid { Row }
import ../rules/stones { Stride, Throw }

const middle_row = grid.rows / 2

pub var row: Row? = none
pub var stride: Stride = 4

var hovered: Throw? = none

pub live chosen = @row.map(row => Throw { row, stride: @stride })

// The line under the mouse is tried out until one has been chosen.
pub live shown: Throw? = if @chosen is none { @hovered } else { @chosen }

pub fn hover(throw: Throw?) { @hovered = throw }

pub fn choose(throw: Throw) {
  @row = throw.row
  @stride = throw.stride
}

// Pressing the chosen square again puts the stone down.
pub fn toggle_row(pressed: Row) {
  @row = if @row == pressed { none } else { pressed }
}

pub fn choose_stride(chosen_stride: Stride) {
  choose(Throw { row: @row else middle_row, stride: chosen_stride })
}

pub fn move_row(step: Int) {
  @row = if @row is some(row) { (row + step).clamp(0, grid.rows - 1) } else { middle_row }
}

pub fn move_stride(step: Int) { choose_stride(Stride.of(@stride + step) else @stride) }

pub fn clear() {
  @row = none
  @hovered = none
}
