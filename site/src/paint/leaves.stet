// The floating leaves.
import browser
import math { tau }
import ../rules/forecast { Meeting }
import ../rules/grid { Cell }
import ../rules/pond { Leaf }
import ../rules/rings { favored_by }
import ../rules/stones { Side }
import ../words { signed }
import ./brush { Brush, color_of, foam, ink }
import ./layout { Point, center_of, direction, from_edge, scatter }
import ./timing { eased }

// A leaf rises on the net wave that's under it, and may have a badge for its height.
pub fn paint_floating(brush: Brush, leaf: Leaf, net: Int, swell: F64, has_badge: Bool) {
  at = center_of(leaf.cell)
  paint_leaf(brush, leaf, at, 1.0 + 0.05 * F64(net.abs()) * swell)
  if not has_badge { return }
  color = color_of(favored_by(net) else return)
  brush.level(at, () => {
    badge = Point { x: 24.0, y: 20.0 }
    brush.slab(badge, 30.0, 20.0, 10.0, ink.at(0.85 * swell))
    brush.write(signed(net), badge, 14, color.at(swell))
  })
}

// Marks a leaf that's due to be won, and says when.
pub fn paint_meeting(brush: Brush, meeting: Meeting) {
  (at, color) = (center_of(meeting.leaf.cell), color_of(meeting.side))
  brush.glow(at, 66.0, color, 0.4 + 0.12 * (brush.seconds * 3.0).sin())
  brush.circle(at, 36.0, 4.0, color.at(1.0))
  brush.level(at, () => {
    tag = Point { y: -42.0 }
    brush.slab(tag, 76.0, 22.0, 11.0, color.at(1.0))
    brush.write("turn {meeting.turn}", tag, 15, ink.at(1.0))
  })
}

// Marks the picked leaf with four corners, which can't be taken for a ring or a meeting's halo.
pub fn paint_pick(brush: Brush, cell: Cell) {
  for corner in 0..4 {
    brush.placed(center_of(cell), F64(corner) * tau / 4.0, () => {
      brush.pen.begin_path()
      brush.pen.move_to(44, 24)
      brush.pen.line_to(44, 44)
      brush.pen.line_to(24, 44)
      brush.stroke(6.0, foam.at(1.0))
    })
  }
}

// A leaf that's been won leaps up in a burst of light, and then flies to its winner's bank.
pub fn paint_won(brush: Brush, leaf: Leaf, side: Side, progress: F64) {
  (start, color) = (center_of(leaf.cell), color_of(side))
  (leap, trip) = (eased(progress / 0.35), eased((progress - 0.5) / 0.5))
  brush.glow(start, 50.0 + 60.0 * leap, color, 0.8 * (1.0 - trip))
  for spark in 0..16 {
    flung = direction(F64(spark) * tau / 16.0) * progress.sqrt() * (60.0 + 50.0 * scatter(spark, 7))
    brush.disc(start + flung, 3.5, color.at(1.0 - progress))
  }

  paint_leaf(brush, leaf, start.toward(from_edge(side, 40.0, -60.0), trip), 1.0 + 0.5 * leap)
}

fn paint_leaf(brush: Brush, leaf: Leaf, at: Point, size: F64) {
  lie = scatter(leaf.cell.column, leaf.cell.row) * tau
  angle = lie + (brush.seconds * 0.7 + lie).sin() * 0.1
  brush.placed(at + Point { x: 3.0, y: 5.0 } * size, angle, () => {
    brush.pen.scale(size, size)
    fill_outline(brush, leaf, ink.at(0.45))
  })

  brush.placed(at, angle, () => {
    brush.pen.scale(size, size)
    paint_blade(brush, leaf)
  })

  brush.level(at, () => brush.write(leaf.label(), Point {}, 18, ink.at(1.0)))
}

fn is_maple(leaf: Leaf) -> Bool { leaf.weight == 4 }

fn paint_blade(brush: Brush, leaf: Leaf) {
  (skin, vein) = if is_maple(leaf) { ("#f58466", "#d9644b") } else { ("#a5d383", "#86b869") }
  fill_outline(brush, leaf, skin)
  brush.stroke(1.5, vein)
  brush.curve(Point { x: -34.0, y: 4.0 }, Point { x: -20.0, y: -1.0 }, Point { x: 26.0 }, 2.0, vein)
  for x in [-14.0, -4.0, 6.0] {
    for y in [-12.0, 12.0] {
      brush.curve(Point { x }, Point { x: x + 3.0, y: y * 0.6 }, Point { x: x + 9.0, y }, 1.0, vein)
    }
  }
}

fn fill_outline(brush: Brush, leaf: Leaf, color: Str) {
  brush.pen.begin_path()
  if is_maple(leaf) { trace_maple(brush.pen) } else { trace_birch(brush.pen) }
  brush.pen.fill_style = color
  brush.pen.fill()
}

fn trace_birch(pen: CanvasRenderingContext2D) {
  pen.move_to(-24, 0)
  pen.bezier_curve_to(-22, -27, 12, -26, 32, 0)
  pen.bezier_curve_to(12, 26, -22, 27, -24, 0)
}

fn trace_maple(pen: CanvasRenderingContext2D) {
  pen.move_to(-15, 0)
  for lobe in -2..=2 {
    angle = F64(lobe) * 1.08
    length = 35.0 - F64(lobe.abs()) * 3.5
    for (turn, reach) in [
      (-0.36, 0.8), (-0.2, 0.74), (0.0, 1.0), (0.2, 0.74), (0.36, 0.8), (0.54, 0.56),
    ] {
      corner = direction(angle + turn) * (length * reach)
      pen.line_to(corner.x, corner.y)
    }
  }

  pen.close_path()
}
