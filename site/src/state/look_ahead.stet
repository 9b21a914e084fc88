// Runs the picture forward to a turn in the forecast. The game itself doesn't move.
import ../paint/scene { Scene }
import ../rules/grid { Cell }
import ./future

const turns_per_second = 6.0

// The figure in the forecast that's being pointed at.
pub data Peek { cell: Cell, ahead: Int }

pub var slider = 0

var peek: Peek? = none

// How many turns ahead the picture has got. It glides toward the one that's asked for.
var position = 0.0

pub fn slide_to(ahead: Int) { @slider = ahead }
pub fn peek_at(figure: Peek?) { @peek = figure }

pub fn clear() {
  @slider = 0
  @peek = none
  @position = 0.0
}

pub fn glide(seconds: F64) {
  goal = F64(@peek?.ahead else @slider)
  step = seconds * turns_per_second
  @position = goal.clamp(@position - step, @position + step)
}

pub fn applied_to(present: Scene) -> Scene {
  if @position == 0.0 { return present }
  whole = @position.floor()
  Scene {
    ..present,
    pond: future.pond.after(whole.to_int_clamped()),
    spread: @position - whole,
    is_forecast: true,
    focus: @peek?.cell,
  }
}
