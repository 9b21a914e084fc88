// The canvas, and aiming by pointing at it.
import browser
import ../paint/layout { Point }
import ../paint/picture { paint }
import ../paint/scene { Pick, Scene }
import ../rules/stones { Throw }
import ../state/aim
import ../state/future
import ../state/look_ahead
import ../state/pick
import ../state/playback
import ../state/session

var is_dragging = false

// Whether this run of clicks began on the pond. A double click on a card or a dialog takes it away
// with its first click, and the second then lands here.
var owns_clicks = false

var last_aimed: Throw? = none

// The line that the latest press chose, unless a key or a change to the game has since dropped it.
live pressed_line: Throw? = if aim.chosen == @last_aimed { @last_aimed } else { none }

// What that was as the latest press began.
var line_before: Throw? = none

fn animate(canvas: HTMLCanvasElement) {
  var last_frame = 0.0
  loop {
    seconds = (await Window.next_frame()) / 1000.0
    look_ahead.glide(max(seconds - last_frame, 0.0))
    last_frame = seconds
    is_still = Window.matches_media("(prefers-reduced-motion: reduce)")
    paint(canvas, current_scene(), if is_still { 0.0 } else { seconds })
  }
}

fn current_scene() -> Scene {
  waiting = Scene { pond: session.game.pond, thrower: session.player, throw: aim.shown }
  scene = playback.scene_now() else look_ahead.applied_to(waiting)
  picked = pick.leaf.map(leaf => Pick { cell: leaf.cell, turn: session.game.pond.turn })
  Scene { ..scene, meetings: future.meetings, pick: picked }
}

fn throw_at(event: PointerEvent) -> Throw? {
  point =
    layout.from_canvas(Point { x: event.x, y: event.y }, Point { x: event.width, y: event.height })
  layout.throw_toward(point, try session.player, aim.stride)
}

fn aim_at(event: PointerEvent) {
  @last_aimed = throw_at(event)
  if @last_aimed is some(throw) { aim.choose(throw) }
}

// A finger may only be scrolling the page, so it aims by a tap alone, which arrives as a click.
fn press(event: PointerEvent) {
  if event.click_count <= 1 { @owns_clicks = true }
  if event.button != 0 or not @owns_clicks { return }
  @line_before = @pressed_line
  @is_dragging = true
  aim_at(event)
}

// A browser counts two presses as a double one if they're near, and so they may be on two lines.
fn throw_if_repeated() {
  if @owns_clicks and @pressed_line is not none and @pressed_line == @line_before {
    session.throw_stone()
  }
}

fn follow(event: PointerEvent) {
  if event.touch { return }
  if @is_dragging { aim_at(event) } else { aim.hover(throw_at(event)) }
}

// The empty on.pointerdown lets a drag go on past the pond's edge.
pub view Board() {
  <canvas
    role="img"
    aria-label="The pond"
    class.aiming={session.player is not none}
    on.mount={await animate(element)}
    on.pointerdown={}
    on.mousedown={press(event)}
    on.pointermove={follow(event)}
    on.mouseup={@is_dragging = false}
    on.pointercancel={@is_dragging = false}
    on.pointerleave={aim.hover(none)}
    on.mouseleave={@owns_clicks = false}
    on.dblclick={throw_if_repeated()}
  ></canvas>
}
