// Paints one frame, from the bottom of the pond upward.
import browser
import ../rules/rings { wave, widened }
import ../rules/stones { Side }
import ./brush { Brush, foam }
import ./layout
import ./leaves { paint_floating, paint_meeting, paint_pick, paint_won }
import ./ripples { dimmed, paint_ring, paint_waves }
import ./scene { Scene }
import ./scenery { paint_bank, paint_water }
import ./skipping { paint_aim, paint_flight, paint_squares }

pub fn paint(canvas: HTMLCanvasElement, scene: Scene, seconds: F64) {
  brush = fitted_brush(canvas, seconds) else return
  paint_water(brush)
  paint_ripples(brush, scene)
  for side in Side.all { paint_bank(brush, side) }
  paint_lines(brush, scene)
  paint_leaves(brush, scene)
  if (scene.thrower, scene.throw, scene.flight) is (some(side), some(throw), some(progress)) {
    paint_flight(brush, side, throw, progress)
  }

  if scene.is_forecast { paint_forecast_frame(brush) }
}

// A pale frame says that this hasn't happened yet.
fn paint_forecast_frame(brush: Brush) {
  brush.pen.begin_path()
  brush.pen.round_rect(0, 0, layout.width, layout.height, 20)
  brush.stroke(8.0, foam.at(0.85))
}

fn paint_ripples(brush: Brush, scene: Scene) {
  for ring in scene.pond.rings {
    paint_ring(brush, ring, scene.spread, if scene.dims(ring) { dimmed } else { 1.0 })
  }

  if scene.focus is not none { return }
  paint_waves(brush, scene, scene.pond.rings, 1.0 - scene.spread)
  if scene.spread > 0.0 {
    paint_waves(brush, scene, widened(scene.pond.rings), scene.spread)
  }
}

fn paint_lines(brush: Brush, scene: Scene) {
  if (scene.thrower, scene.throw, scene.flight) is (some(side), some(throw), none) {
    paint_aim(brush, side, throw)
  }

  for side in Side.all {
    paint_squares(brush, side, scene.thrower == side, scene.throw?.row)
  }
}

fn paint_leaves(brush: Brush, scene: Scene) {
  if scene.pick is some(pick) { paint_pick(brush, pick.cell) }
  for meeting in scene.meetings {
    if meeting.turn >= scene.pond.turn { paint_meeting(brush, meeting) }
  }

  // Halfway through a step, the old wave has gone from under a leaf and the new one begins.
  rings = if scene.spread < 0.5 { scene.pond.rings } else { widened(scene.pond.rings) }
  swell = (2.0 * scene.spread - 1.0).abs()

  // On still water a badge would be for the turn just played, which the forecast no longer has.
  has_badges = scene.is_playing or scene.is_forecast
  for leaf in scene.pond.leaves {
    // In a forecast, a leaf is still shown on the turn of its meeting.
    is_due = scene.meetings.any(
      meeting => meeting.leaf.cell == leaf.cell and meeting.turn == scene.pond.turn
    )
    if leaf.is_afloat() or is_due {
      paint_floating(brush, leaf, wave(rings, leaf.cell), swell, has_badges)
    }
  }

  progress = scene.gathering else return
  for leaf in scene.pond.leaves {
    capture = leaf.capture else continue
    if capture.turn == scene.pond.turn { paint_won(brush, leaf, capture.side, progress) }
  }
}

// Gives the canvas a pixel for each of the screen's, and scales the picture to fill it. The style
// sheet decides its shape, and so which way up it is.
fn fitted_brush(canvas: HTMLCanvasElement, seconds: F64) -> Brush? {
  wide = (F64(canvas.client_width) * window.device_pixel_ratio).round().to_int_clamped(1, 4096)
  high = (F64(canvas.client_height) * window.device_pixel_ratio).round().to_int_clamped(1, 4096)
  if canvas.width != wide { canvas.width = wide }
  if canvas.height != high { canvas.height = high }

  pen = try canvas.get_context("2d")
  is_upright = high > wide
  if is_upright {
    pen.set_transform(0, -F64(high) / layout.width, F64(wide) / layout.height, 0, 0, high)
  } else {
    pen.set_transform(F64(wide) / layout.width, 0, 0, F64(high) / layout.height, 0, 0)
  }

  pen.line_cap = :round
  pen.line_join = :round
  pen.text_align = :center
  pen.text_baseline = :middle
  Brush { pen, is_upright, seconds }
}
