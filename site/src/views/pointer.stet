// Aiming by pointing at the pond, and throwing by pressing twice.
import ../paint/layout { Point }
import ../rules/stones { Throw }
import ../state/aim
import ../state/session

// The lines that the last two presses chose. `earlier` is none if a key or a change to the game
// dropped its line before the latest press.
data Presses { earlier: Throw? = none, latest: Throw? = none }

// This is none until a run of clicks begins on the pond. A double click on a card or a dialog takes
// it away with its first click, and the second then lands here, where it mustn't count.
var presses: Presses? = none

var is_dragging = false

// A double click or tap throws only when both of its presses chose the line that's still chosen. A
// browser counts two presses as a double one if they're near, and so they may be on two lines.
pub fn double_press() {
  line = aim.chosen else return
  if @presses == Presses { earlier: line, latest: line } { session.throw_stone() }
}

// A finger may only be scrolling the page, so it aims by a tap alone, which arrives as a click.
pub fn press(event: PointerEvent) {
  if @presses is none and event.click_count <= 1 { @presses = Presses {} }
  if event.button != 0 { return }
  so_far = @presses else return
  @presses = Presses { earlier: if so_far.latest == aim.chosen { so_far.latest } else { none } }
  @is_dragging = true
  aim_at(event)
}

pub fn forget_presses() { @presses = none }

pub fn follow(event: PointerEvent) {
  if event.touch { return }
  if @is_dragging { aim_at(event) } else { aim.hover(line_at(event)) }
}

pub fn release() { @is_dragging = false }

// A press that's dragged has chosen the line where it ends.
fn aim_at(event: PointerEvent) {
  line = line_at(event)
  if edit @presses is some(so_far) { so_far.latest = line }
  if line is some(throw) { aim.choose(throw) }
}

fn line_at(event: PointerEvent) -> Throw? {
  point =
    layout.from_canvas(Point { x: event.x, y: event.y }, Point { x: event.width, y: event.height })
  layout.throw_toward(point, try session.player, aim.stride)
}
