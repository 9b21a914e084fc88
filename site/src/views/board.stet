// The canvas, and the loop that paints it. What a press on it does is in pointer.stet.
import browser
import ../paint/picture { paint }
import ../paint/scene { Pick, Scene }
import ../state/aim
import ../state/future
import ../state/look_ahead
import ../state/pick
import ../state/playback
import ../state/session
import ./pointer

fn animate(canvas: HTMLCanvasElement) {
  var last_frame = 0.0
  loop {
    seconds = (await Window.next_frame()) / 1000.0
    look_ahead.glide(max(seconds - last_frame, 0.0))
    last_frame = seconds
    is_still = Window.matches_media("(prefers-reduced-motion: reduce)")
    paint(canvas, current_scene(), if is_still { 0.0 } else { seconds })
  }
}

fn current_scene() -> Scene {
  waiting = Scene { pond: session.game.pond, thrower: session.player, throw: aim.shown }
  scene = playback.scene_now() else look_ahead.applied_to(waiting)
  picked = pick.leaf.map(leaf => Pick { cell: leaf.cell, turn: session.game.pond.turn })
  Scene { ..scene, meetings: future.meetings, pick: picked }
}

// The empty on.pointerdown lets a drag go on past the pond's edge.
pub view Board() {
  <canvas
    role="img"
    aria-label="The pond"
    class.aiming={session.player is not none}
    on.mount={await animate(element)}
    on.pointerdown={}
    on.mousedown={pointer.press(event)}
    on.pointermove={pointer.follow(event)}
    on.mouseup={pointer.release()}
    on.pointercancel={pointer.release()}
    on.pointerleave={aim.hover(none)}
    on.mouseleave={pointer.forget_presses()}
    on.dblclick={pointer.double_press()}
  ></canvas>
}
