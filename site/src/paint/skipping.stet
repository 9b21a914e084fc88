// The bank squares, and a stone's line across the water.
import browser
import ../rules/grid { Row }
import ../rules/stones { Side, Throw }
import ./brush { Brush, color_of, foam, ink }
import ./layout { Point, bank_square, direction, scatter, skipping_line }
import ./ripples { splash_radius }

pub fn paint_squares(brush: Brush, side: Side, is_throwing: Bool, chosen: Row?) {
  color = color_of(side)
  for row in 0..grid.rows {
    at = bank_square(side, row)
    (face, number) = if not is_throwing {
      ("#35473f", color.at(0.55))
    } else if chosen == row {
      (color.at(1.0), ink.at(1.0))
    } else {
      ("#4a5a50", color.at(1.0))
    }

    brush.slab(at + Point { x: 1.0, y: 3.0 }, 42.0, 44.0, 12.0, ink.at(0.5))
    brush.slab(at, 42.0, 44.0, 12.0, face)
    brush.level(at, () => brush.write("{row + 1}", Point {}, 19, number))
  }
}

// A longer hop is a higher one.
fn hop_height(from: Point, to: Point) -> F64 { (to.x - from.x).abs() * 0.13 }

pub fn paint_aim(brush: Brush, side: Side, throw: Throw) {
  line = skipping_line(side, throw)
  brush.pen.save()
  brush.pen.set_line_dash([1.0, 9.0])
  brush.pen.line_dash_offset = -brush.seconds * 20.0
  for hop in 1..line.size {
    (from, to) = (line[hop - 1], line[hop])
    bend = from.toward(to, 0.5) - Point { y: 2.0 * hop_height(from, to) }
    brush.curve(from, bend, to, 3.5, foam.at(0.9))
  }

  brush.pen.restore()
  for hop, touch in line[1..] {
    pulse = (brush.seconds * 0.6 - F64(hop) * 0.15).floor_mod(1.0)
    brush.circle(touch, 13.0 + pulse * 30.0, 2.0, foam.at(0.6 * (1.0 - pulse)))
    brush.disc(touch, 13.0, ink.at(0.7))
    brush.circle(touch, 13.0, 2.5, foam.at(1.0))
    brush.disc(touch, 6.0, color_of(side).at(1.0))
  }
}

pub fn paint_flight(brush: Brush, side: Side, throw: Throw, progress: F64) {
  line = skipping_line(side, throw)
  shadow = line[0].toward(line[line.size - 1], progress)
  for hop in 1..line.size {
    (from, to) = (line[hop - 1], line[hop])
    share = (shadow.x - from.x) / (to.x - from.x)
    if share >= 1.0 {
      paint_splash(brush, side, to, min((shadow.x - to.x).abs() / 120.0, 1.0))
    } else if share >= 0.0 {
      paint_stone(brush, side, shadow, 4.0 * share * (1.0 - share) * hop_height(from, to))
    }
  }
}

fn paint_stone(brush: Brush, side: Side, shadow: Point, height: F64) {
  at = shadow - Point { y: height }
  brush.oval(shadow, 11.0, 6.0, 0.0, ink.at(0.45))
  brush.glow(at, 36.0, color_of(side), 0.5)
  brush.oval(at, 12.0 + height * 0.08, 9.0 + height * 0.06, at.x / 20.0, color_of(side).at(1.0))
  brush.oval(at - Point { x: 3.0, y: 3.0 }, 5.0, 2.5, -0.5, foam.at(0.7))
}

fn paint_splash(brush: Brush, side: Side, at: Point, progress: F64) {
  brush.circle(at, splash_radius, 3.0, color_of(side).at(0.9))
  for drop in 0..9 {
    flung = direction(F64(drop) * 0.7) * progress * (24.0 + scatter(drop, 6) * 22.0)
    brush.disc(at + flung, 3.0, foam.at(1.0 - progress))
  }
}
