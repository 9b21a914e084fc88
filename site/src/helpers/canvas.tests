// Pointing at the pond's cells, and reading what's painted there.
import test_tabs { BrowserTab, TestColor, css, wait }

// The canvas's pixel at the middle of a cell. Gold's bank is column -1.
fn pixel_of(
  tab: BrowserTab,
  column: Int,
  row: Int,
  across: F64 = 0.0,
  down: F64 = 0.0,
) -> (F64, F64) {
  pond = tab.bounding_box(css("canvas"))
  scale = max(pond.width, pond.height) / 1020.0
  (x, y) = (F64(120 + 60 * column) * scale, F64(54 + 60 * row) * scale)

  // On an upright pond, `across` and `down` are still as the reader sees them.
  (left, top) = if pond.height > pond.width { (y, pond.height - x) } else { (x, y) }
  (left + across * scale, top + down * scale)
}

pub fn point_at_cell(tab: BrowserTab, column: Int, row: Int) {
  (x, y) = pixel_of(tab, column, row)
  tab.point_at(css("canvas"), x, y)
}

pub fn click_cell(tab: BrowserTab, column: Int, row: Int) {
  point_at_cell(tab, column, row)
  tab.pointer_down()
  tab.pointer_up()
}

fn symbol_for(color: TestColor) -> Str {
  if color.r < 100 { "." } else if color.b > color.g { "v" } else { "g" }
}

pub fn color_near(
  tab: BrowserTab,
  column: Int,
  row: Int,
  across: F64 = 0.0,
  down: F64 = 0.0,
) -> TestColor {
  (x, y) = pixel_of(tab, column, row, across: across, down: down)
  tab.color_at(css("canvas"), x, y)
}

// Reads a row of cells off the canvas: g for gold, v for violet, L for a leaf and a dot for water.
pub fn painted_row(tab: BrowserTab, row: Int) -> Text {
  wait(500ms)
  var symbols = ""
  for column in 0..14 {
    blade = color_near(tab, column, row, down: 11.0)
    is_leaf = blade.g > 170 and blade.g > blade.r + 40 or blade.r > blade.g + 100
    symbols.add(if is_leaf { "L" } else { symbol_for(color_near(tab, column, row)) })
  }

  symbols
}

// The color of the figure on a leaf's badge: g for gold, v for violet, or a dot if it has no badge.
pub fn badge_of(tab: BrowserTab, column: Int, row: Int) -> Str {
  strip = List.filled_by(12, i => color_near(tab, column, row, across: F64(22 + i), down: 20.0))
  if strip.any(color => color.b > 200 and color.g < 180) { return "v" }
  if strip.any(color => color.r > 200 and 150 < color.g < 210 and color.b < 110) {
    "g"
  } else {
    "."
  }
}

// The pond has a pale frame while it shows a turn that hasn't happened.
pub fn shows_future(tab: BrowserTab) -> Bool {
  wait(1500ms)
  tab.color_at(css("canvas"), 200.0, 1.0).r > 150
}
