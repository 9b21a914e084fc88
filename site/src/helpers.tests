import test_tabs { BrowserTab, TestColor, css, open_blank_tab, wait }
import ./helpers/games { throw_of }

// Opens the page with a saved game, and with few frames so that waiting is cheap.
pub fn open_game(saved: Str) -> BrowserTab {
  tab = open_blank_tab()
  tab.store(:local, "game", saved)
  tab.visit("/")
  tab.set_frame_rate(2)
  tab
}

pub fn open_on_phone(saved: Str, width: Int, height: Int) -> BrowserTab {
  tab = open_blank_tab()
  tab.add_touch_screen()
  tab.resize(width, height, pixel_ratio: 3.0)
  tab.store(:local, "game", saved)
  tab.visit("/")
  tab.set_frame_rate(2)
  tab
}

// Unlike `tap`, this doesn't scroll to its target, and it hits whatever is on top there.
pub fn touch(tab: BrowserTab, target: Str) {
  box = tab.bounding_box(target)
  tab.finger_down(css("html"), box.x + box.width / 2.0, box.y + box.height / 2.0)
  tab.finger_up()
}

// The canvas's pixel at the middle of a cell. Gold's bank is column -1.
fn pixel_of(
  tab: BrowserTab,
  column: Int,
  row: Int,
  across: F64 = 0.0,
  down: F64 = 0.0,
) -> (F64, F64) {
  pond = tab.bounding_box(css("canvas"))
  scale = max(pond.width, pond.height) / 1020.0
  (x, y) = (F64(120 + 60 * column) * scale, F64(54 + 60 * row) * scale)

  // On an upright pond, `across` and `down` are still as the reader sees them.
  (left, top) = if pond.height > pond.width { (y, pond.height - x) } else { (x, y) }
  (left + across * scale, top + down * scale)
}

pub fn point_at_cell(tab: BrowserTab, column: Int, row: Int) {
  (x, y) = pixel_of(tab, column, row)
  tab.point_at(css("canvas"), x, y)
}

pub fn click_cell(tab: BrowserTab, column: Int, row: Int) {
  point_at_cell(tab, column, row)
  tab.pointer_down()
  tab.pointer_up()
}

fn symbol_for(color: TestColor) -> Str {
  if color.r < 100 { "." } else if color.b > color.g { "v" } else { "g" }
}

pub fn color_near(
  tab: BrowserTab,
  column: Int,
  row: Int,
  across: F64 = 0.0,
  down: F64 = 0.0,
) -> TestColor {
  (x, y) = pixel_of(tab, column, row, across: across, down: down)
  tab.color_at(css("canvas"), x, y)
}

// Reads a row of cells off the canvas: g for gold, v for violet, L for a leaf and a dot for water.
pub fn painted_row(tab: BrowserTab, row: Int) -> Text {
  wait(500ms)
  var symbols = ""
  for column in 0..14 {
    blade = color_near(tab, column, row, down: 11.0)
    is_leaf = blade.g > 170 and blade.g > blade.r + 40 or blade.r > blade.g + 100
    symbols.add(if is_leaf { "L" } else { symbol_for(color_near(tab, column, row)) })
  }

  symbols
}

pub fn choose_line(tab: BrowserTab, line: Str) {
  throw = throw_of(line)
  tab.click("Square {throw.row + 1}")
  tab.click("Stride {throw.stride}")
}

pub fn start_throw(tab: BrowserTab, line: Str) {
  choose_line(tab, line)
  tab.click("Throw")
}

// Throws, and waits for all that follows.
pub fn play(tab: BrowserTab, line: Str) {
  start_throw(tab, line)
  wait(10s)
}

// The line whose buttons are pressed. With no square chosen, it's just the stride.
pub fn chosen_line(tab: BrowserTab) -> Text {
  tab.texts(css(".controls [aria-pressed=true]")).join("/")
}

pub fn start_game(tab: BrowserTab, title: Str) {
  tab.click("New game")
  tab.click(css(".choice", showing: title))
}

// The leaf whose button is pressed, if any is.
pub fn picked(tab: BrowserTab) -> List<Text> { tab.texts(css(".leaves [aria-pressed=true]")) }

pub fn promised(tab: BrowserTab) -> Text { tab.texts(css(".promise")).join("") }

// The color of the figure on a leaf's badge: g for gold, v for violet, or a dot if it has no badge.
pub fn badge_of(tab: BrowserTab, column: Int, row: Int) -> Str {
  strip = List.filled_by(12, i => color_near(tab, column, row, across: F64(22 + i), down: 20.0))
  if strip.any(color => color.b > 200 and color.g < 180) { return "v" }
  if strip.any(color => color.r > 200 and 150 < color.g < 210 and color.b < 110) {
    "g"
  } else {
    "."
  }
}
