// Runs the picture forward to a turn in the forecast. The game itself doesn't move.
import ../paint/scene { Scene }
import ../rules/grid { Cell }
import ./future

const turns_per_second = 6.0

// The figure in the forecast that's being pointed at.
pub data Peek { cell: Cell, ahead: Int }

pub var slider = 0

// How many turns ahead the picture has got. It glides toward the one that's asked for.
var position = 0.0

var last_entered: Peek? = none

// A leaf's figures go when it's taken, and never hear that they've been left.
live peek: Peek? = if @last_entered is some(figure) and has_row(figure) { figure } else { none }

fn has_row(figure: Peek) -> Bool {
  future.pond.leaves.any(leaf => leaf.cell == figure.cell and leaf.is_afloat())
}

pub fn slide_to(ahead: Int) { @slider = ahead }
pub fn peek_at(figure: Peek?) { @last_entered = figure }

pub fn clear() {
  @slider = 0
  @last_entered = none
  @position = 0.0
}

pub fn glide(seconds: F64) {
  goal = F64(@peek?.ahead else @slider)
  step = seconds * turns_per_second
  @position = goal.clamp(@position - step, @position + step)
}

pub fn applied_to(present: Scene) -> Scene {
  if @position == 0.0 { return present }
  whole = @position.floor()
  Scene {
    ..present,
    pond: future.pond.after(whole.to_int_clamped()),
    spread: @position - whole,
    is_forecast: true,
    focus: @peek?.cell,
  }
}
