// Paints one frame, from the bottom of the pond upward.
import browser
import ../rules/stones { Side }
import ./brush { Brush }
import ./layout { center_of }
import ./leaves { paint_leaf }
import ./scenery { paint_bank, paint_water }
import ./skipping { paint_aim, paint_squares }
import ./ripples { paint_ring, paint_waves }
import ./scene { Scene }

pub fn paint(canvas: HTMLCanvasElement, scene: Scene, seconds: F64) {
  brush = fitted_brush(canvas, seconds) else return
  paint_water(brush)
  for ring in scene.pond.rings { paint_ring(brush, ring, 0.0) }
  paint_waves(brush, scene.pond.rings, 1.0)
  for side in Side.all { paint_bank(brush, side) }
  if scene.thrower is some(side) and scene.aim is some(throw) { paint_aim(brush, side, throw) }
  for side in Side.all {
    paint_squares(brush, side, scene.thrower == side, scene.aim?.row)
  }

  for leaf in scene.pond.leaves {
    if leaf.is_afloat() { paint_leaf(brush, leaf, center_of(leaf.cell), 1.0) }
  }
}

// Gives the canvas a pixel for each of the screen's, and scales the picture to fill it. The style
// sheet decides its shape, and so which way up it is.
fn fitted_brush(canvas: HTMLCanvasElement, seconds: F64) -> Brush? {
  wide = (F64(canvas.client_width) * window.device_pixel_ratio).round().to_int_clamped(1, 4096)
  high = (F64(canvas.client_height) * window.device_pixel_ratio).round().to_int_clamped(1, 4096)
  if canvas.width != wide { canvas.width = wide }
  if canvas.height != high { canvas.height = high }

  pen = try canvas.get_context("2d")
  is_upright = high > wide
  if is_upright {
    pen.set_transform(0, -F64(high) / layout.width, F64(wide) / layout.height, 0, 0, high)
  } else {
    pen.set_transform(F64(wide) / layout.width, 0, 0, F64(high) / layout.height, 0, 0)
  }

  pen.line_cap = :round
  pen.line_join = :round
  pen.text_align = :center
  pen.text_baseline = :middle
  Brush { pen, is_upright, seconds }
}
