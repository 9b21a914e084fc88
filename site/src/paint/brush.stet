// The few shapes that the picture is made of.
import browser
import math { tau }
import ../rules/stones { Side }
import ./layout { Point }

pub data Color { red: Int, green: Int, blue: Int }

pub const ink = Color { red: 8, green: 24, blue: 28 }
pub const foam = Color { red: 226, green: 246, blue: 240 }

pub table color_of(side: Side) -> Color {
  :gold   => Color { red: 255, green: 201, blue: 92 }
  :violet => Color { red: 201, green: 162, blue: 255 }
}

pub fn Color.at(self, opacity: F64) -> Text {
  "rgb({@red} {@green} {@blue} / {opacity.to_fixed(3)})"
}

// `seconds` drives whatever sways or swims.
pub data Brush { pen: CanvasRenderingContext2D, is_upright: Bool, seconds: F64 }

pub fn Brush.disc(self, at: Point, radius: F64, color: Str) {
  @pen.fill_style = color
  @pen.begin_path()
  @pen.arc(at.x, at.y, radius, 0, tau)
  @pen.fill()
}

pub fn Brush.glow(self, at: Point, radius: F64, color: Color, opacity: F64) {
  light = @pen.create_radial_gradient(at.x, at.y, 0, at.x, at.y, radius)
  light.add_color_stop(0, color.at(opacity))
  light.add_color_stop(1, color.at(0.0))
  @pen.fill_style = light
  @pen.fill_rect(at.x - radius, at.y - radius, 2.0 * radius, 2.0 * radius)
}

pub fn Brush.oval(self, at: Point, long: F64, short: F64, angle: F64, color: Str) {
  @pen.fill_style = color
  @pen.begin_path()
  @pen.ellipse(at.x, at.y, long, short, angle, 0, tau)
  @pen.fill()
}

pub fn Brush.circle(self, at: Point, radius: F64, thickness: F64, color: Str) {
  @pen.begin_path()
  @pen.arc(at.x, at.y, radius, 0, tau)
  @stroke(thickness, color)
}

pub fn Brush.curve(self, from: Point, bend: Point, to: Point, thickness: F64, color: Str) {
  @pen.begin_path()
  @pen.move_to(from.x, from.y)
  @pen.quadratic_curve_to(bend.x, bend.y, to.x, to.y)
  @stroke(thickness, color)
}

pub fn Brush.stroke(self, thickness: F64, color: Str) {
  @pen.line_width = thickness
  @pen.stroke_style = color
  @pen.stroke()
}

pub fn Brush.slab(self, at: Point, width: F64, height: F64, corner: F64, color: Str) {
  @pen.fill_style = color
  @pen.begin_path()
  @pen.round_rect(at.x - width / 2.0, at.y - height / 2.0, width, height, corner)
  @pen.fill()
}

// Draws round `at` as the origin, turned by `angle`.
pub fn Brush.placed(self, at: Point, angle: F64, draw: fn()) {
  @pen.save()
  @pen.translate(at.x, at.y)
  @pen.rotate(angle)
  draw()
  @pen.restore()
}

// Draws round `at` as the origin, the right way up for the reader.
pub fn Brush.level(self, at: Point, draw: fn()) {
  @placed(at, if @is_upright { tau / 4.0 } else { 0.0 }, draw)
}

pub fn Brush.write(self, text: Str, at: Point, size: Int, color: Str) {
  @pen.font = "700 {size}px system-ui, sans-serif"
  @pen.fill_style = color
  @pen.fill_text(text, at.x, at.y + 1.0)
}
