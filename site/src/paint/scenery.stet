// The parts of the picture that have no bearing on the game: water, fish and grass.
import browser
import math { tau }
import ../rules/grid
import ../rules/stones { Side }
import ./brush { Brush, foam }
import ./layout { Point, center_of, direction, from_edge, height, scatter, width }

pub fn paint_water(brush: Brush) {
  depths = brush.pen.create_radial_gradient(
    width * 0.45,
    height * 0.35,
    30,
    width / 2.0,
    height / 2.0,
    width * 0.55,
  )
  depths.add_color_stop(0, "#14505c")
  depths.add_color_stop(0.6, "#0d3b48")
  depths.add_color_stop(1, "#082832")
  brush.pen.fill_style = depths
  brush.pen.fill_rect(0, 0, width, height)
  for fish in 0..4 { paint_fish(brush, fish) }
  for glint in 0..36 { paint_glint(brush, glint) }
  for cell in grid.all_cells() { brush.disc(center_of(cell), 1.8, foam.at(0.25)) }
}

fn paint_glint(brush: Brush, index: Int) {
  phase = brush.seconds * 0.5 + scatter(index, 1) * tau
  at = Point { x: scatter(index, 2) * width + phase.cos() * 10.0, y: scatter(index, 3) * height }
  shine = foam.at(0.035 + 0.035 * phase.sin())
  brush.level(at, () => brush.oval(Point {}, 16.0 + scatter(index, 4) * 30.0, 1.4, 0.0, shine))
}

fn fish_position(index: Int, seconds: F64) -> Point {
  time = seconds * 0.05 + F64(index) * 1.7
  Point {
    x: width / 2.0 + (200.0 + 50.0 * F64(index)) * time.cos(),
    y: height / 2.0 + (230.0 - 40.0 * F64(index)) * (time + scatter(index, 5) - 0.5).sin(),
  }
}

fn paint_fish(brush: Brush, index: Int) {
  at = fish_position(index, brush.seconds)
  heading = fish_position(index, brush.seconds + 0.1) - at
  wag = (brush.seconds * 2.5 + F64(index)).sin() * 5.0
  pen = brush.pen
  brush.placed(at, heading.y.atan2(heading.x), () => {
    pen.fill_style = "rgb(3 20 28 / 0.3)"
    pen.begin_path()
    for flank in [1.0, -1.0] {
      pen.move_to(28, 0)
      pen.quadratic_curve_to(26, 8.0 * flank, 14, 9.0 * flank)
      pen.line_to(4, 18.0 * flank)
      pen.line_to(4, 9.0 * flank)
      pen.quadratic_curve_to(-10, 7.0 * flank, -26, wag / 2.0 + 2.0 * flank)
      pen.line_to(-42, wag + 10.0 * flank)
      pen.line_to(-36, wag)
    }

    pen.fill()
  })
}

pub fn paint_bank(brush: Brush, side: Side) {
  paint_shore(brush, side, 95.0 + (brush.seconds * 0.8).sin() * 1.5, foam.at(0.07))
  paint_shore(brush, side, 86.0, "#3c4634")
  paint_shore(brush, side, 76.0, "#25402d")
  paint_shore(brush, side, 30.0, "#1c3426")
  for tuft in 0..26 { paint_tuft(brush, side, tuft) }
}

// Fills from the picture's edge to a wavy line.
fn paint_shore(brush: Brush, side: Side, inset: F64, color: Str) {
  pen = brush.pen
  edge = from_edge(side, 0.0, 0.0).x
  pen.begin_path()
  pen.move_to(edge, 0)
  for step in 0..=60 {
    y = F64(step) / 60.0 * height
    wobble = (y / 37.0 + inset / 9.0 + edge).sin() * 3.0 + (y / 17.0).sin() * 1.5
    pen.line_to(from_edge(side, inset + wobble, y).x, y)
  }

  pen.line_to(edge, height)
  pen.fill_style = color
  pen.fill()
}

fn paint_tuft(brush: Brush, side: Side, index: Int) {
  salt = 10 + side.sign()
  root = from_edge(side, 3.0 + scatter(index, salt) * 18.0, F64(index + 1) / 26.0 * height)
  sway = (brush.seconds + F64(index) * 0.6).sin() * 0.12
  brush.level(root, () => {
    for blade in -2..=2 {
      length = 13.0 + scatter(index, blade) * 14.0
      tip = direction(-tau / 4.0 + F64(blade) * 0.3 + sway) * length
      green = if blade % 2 == 0 { "#4f7a48" } else { "#37603d" }
      brush.curve(Point {}, Point { y: -length * 0.6 }, tip, 1.8, green)
    }
  })
}
