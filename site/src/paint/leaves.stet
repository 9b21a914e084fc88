// The floating leaves.
import browser
import math { tau }
import ../rules/pond { Leaf }
import ./brush { Brush, ink }
import ./layout { Point, direction, scatter }

pub fn paint_leaf(brush: Brush, leaf: Leaf, at: Point, size: F64) {
  lie = scatter(leaf.cell.column, leaf.cell.row) * tau
  angle = lie + (brush.seconds * 0.7 + lie).sin() * 0.1
  brush.placed(at + Point { x: 3.0, y: 5.0 } * size, angle, () => {
    brush.pen.scale(size, size)
    fill_outline(brush, leaf, ink.at(0.45))
  })

  brush.placed(at, angle, () => {
    brush.pen.scale(size, size)
    paint_blade(brush, leaf)
  })

  brush.level(at, () => brush.write("{leaf.name}{leaf.weight}", Point {}, 18, ink.at(1.0)))
}

fn is_maple(leaf: Leaf) -> Bool { leaf.weight == 4 }

fn paint_blade(brush: Brush, leaf: Leaf) {
  (skin, vein) = if is_maple(leaf) { ("#f58466", "#d9644b") } else { ("#a5d383", "#86b869") }
  fill_outline(brush, leaf, skin)
  brush.stroke(1.5, vein)
  brush.curve(Point { x: -34.0, y: 4.0 }, Point { x: -20.0, y: -1.0 }, Point { x: 26.0 }, 2.0, vein)
  for x in [-14.0, -4.0, 6.0] {
    for y in [-12.0, 12.0] {
      brush.curve(Point { x }, Point { x: x + 3.0, y: y * 0.6 }, Point { x: x + 9.0, y }, 1.0, vein)
    }
  }
}

fn fill_outline(brush: Brush, leaf: Leaf, color: Str) {
  brush.pen.begin_path()
  if is_maple(leaf) { trace_maple(brush.pen) } else { trace_birch(brush.pen) }
  brush.pen.fill_style = color
  brush.pen.fill()
}

fn trace_birch(pen: CanvasRenderingContext2D) {
  pen.move_to(-24, 0)
  pen.bezier_curve_to(-22, -27, 12, -26, 32, 0)
  pen.bezier_curve_to(12, 26, -22, 27, -24, 0)
}

fn trace_maple(pen: CanvasRenderingContext2D) {
  pen.move_to(-15, 0)
  for lobe in -2..=2 {
    angle = F64(lobe) * 1.08
    length = 35.0 - F64(lobe.abs()) * 3.5
    for (turn, reach) in [
      (-0.36, 0.8), (-0.2, 0.74), (0.0, 1.0), (0.2, 0.74), (0.36, 0.8), (0.54, 0.56),
    ] {
      corner = direction(angle + turn) * (length * reach)
      pen.line_to(corner.x, corner.y)
    }
  }

  pen.close_path()
}
