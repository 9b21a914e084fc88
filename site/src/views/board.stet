// The canvas, and aiming by pointing at it.
import browser
import ../paint/layout { Point }
import ../paint/picture { paint }
import ../paint/scene { Scene }
import ../rules/stones { Throw }
import ../state/aim
import ../state/future
import ../state/look_ahead
import ../state/playback
import ../state/session

var is_dragging = false

fn animate(canvas: HTMLCanvasElement) {
  var last_frame = 0.0
  loop {
    seconds = (await Window.next_frame()) / 1000.0
    look_ahead.glide(max(seconds - last_frame, 0.0))
    last_frame = seconds
    is_still = Window.matches_media("(prefers-reduced-motion: reduce)")
    paint(canvas, current_scene(), if is_still { 0.0 } else { seconds })
  }
}

fn current_scene() -> Scene {
  waiting = Scene { pond: session.game.pond, thrower: session.player, throw: aim.shown }
  scene = playback.scene_now() else look_ahead.applied_to(waiting)
  Scene { ..scene, meetings: future.meetings }
}

fn throw_at(event: PointerEvent) -> Throw? {
  point =
    layout.from_canvas(Point { x: event.x, y: event.y }, Point { x: event.width, y: event.height })
  layout.throw_toward(point, try session.player, aim.stride)
}

fn aim_at(event: PointerEvent) {
  if throw_at(event) is some(throw) { aim.choose(throw) }
}

// A finger may only be scrolling the page, so it aims by a tap alone.
fn press(event: PointerEvent) {
  if event.touch or event.button != 0 { return }
  @is_dragging = true
  aim_at(event)
}

fn follow(event: PointerEvent) {
  if event.touch { return }
  if @is_dragging { aim_at(event) } else { aim.hover(throw_at(event)) }
}

fn release(event: PointerEvent) {
  @is_dragging = false
  if event.touch { aim_at(event) }
}

pub view Board() {
  <canvas
    role="img"
    aria-label="The pond"
    class.aiming={session.player is not none}
    on.mount={await animate(element)}
    on.pointerdown={press(event)}
    on.pointermove={follow(event)}
    on.pointerup={release(event)}
    on.pointercancel={@is_dragging = false}
    on.pointerleave={aim.hover(none)}
    on.dblclick={session.throw_stone()}
  ></canvas>
}
