// Runs the picture forward to a turn in the forecast. The game itself doesn't move.
import ../paint/scene { Scene }
import ../rules/grid { Cell }
import ./future

const turns_per_second = 6.0

// A figure in the forecast that's being looked at.
pub data Peek { cell: Cell, ahead: Int }

pub var slider = 0

// How many turns ahead the picture has got. It glides toward the one that's asked for.
var position = 0.0

var last_entered: Peek? = none

// A leaf's figures go when it's taken, and never hear that they've been left.
live pointed: Peek? = if @last_entered is some(figure) and has_row(figure) { figure } else { none }

var last_tapped: Peek? = none

// A tapped figure gives way for as long as the mouse or the keyboard is on one.
pub live tapped: Peek? = if @pointed is none { @last_tapped } else { none }

live peek: Peek? = if @pointed is none { @tapped } else { @pointed }

// A figure that's tapped while a turn is being shown means something else once the water has moved.
task end_stale_tap {
  restart on future.standing_pond

  end_tap()
}

fn has_row(figure: Peek) -> Bool {
  future.pond.leaves.any(leaf => leaf.cell == figure.cell and leaf.is_afloat())
}

pub fn slide_to(ahead: Int) {
  @slider = ahead
  end_tap()
}

pub fn peek_at(figure: Peek?) { @last_entered = figure }

pub fn tap(figure: Peek) {
  @last_tapped = if @tapped == figure { none } else { figure }
  @last_entered = none
}

pub fn end_tap() { @last_tapped = none }

pub fn clear() {
  @slider = 0
  @last_entered = none
  @last_tapped = none
  @position = 0.0
}

pub fn glide(seconds: F64) {
  goal = F64(@peek?.ahead else @slider)
  step = seconds * turns_per_second
  @position = goal.clamp(@position - step, @position + step)
}

pub fn applied_to(present: Scene) -> Scene {
  if @position == 0.0 { return present }
  whole = @position.floor()
  Scene {
    ..present,
    pond: future.pond.after(whole.to_int_clamped()),
    spread: @position - whole,
    is_forecast: true,
    focus: @peek?.cell,
  }
}
