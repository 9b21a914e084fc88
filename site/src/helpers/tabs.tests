// Opening the page, and using its controls.
import test_tabs { BrowserTab, css, open_blank_tab, wait }
import ../rules/record { Mode }
import ./games { saved_game, throw_of }

pub data Screen {
  width: Int = 1280,
  height: Int = 800,
  pixel_ratio: F64 = 1.0,
  has_touch: Bool = false,
}

pub const desktop = Screen {}
pub const touch_screen = Screen { has_touch: true }

pub fn phone(width: Int, height: Int) -> Screen {
  Screen { width, height, pixel_ratio: 3.0, has_touch: true }
}

// Opens a tab with few frames, so that waiting is cheap. Without `saved`, it's a first visit, or a
// second tab on the game that's already saved.
pub fn open_page(saved: Str? = none, screen: Screen = desktop) -> BrowserTab {
  tab = open_blank_tab()
  if screen.has_touch { tab.add_touch_screen() }
  tab.resize(screen.width, screen.height, pixel_ratio: screen.pixel_ratio)
  if saved is some(text) { tab.store(:local, "game", text) }
  tab.visit("/")
  tab.set_frame_rate(2)
  tab
}

pub fn open_game(mode: Mode, thrown: Str = "", screen: Screen = desktop) -> BrowserTab {
  open_page(saved_game(mode, thrown), screen: screen)
}

// Unlike `tap`, this doesn't scroll to its target, and it hits whatever is on top there.
pub fn touch(tab: BrowserTab, target: Str) {
  box = tab.bounding_box(target)
  tab.finger_down(css("html"), box.x + box.width / 2.0, box.y + box.height / 2.0)
  tab.finger_up()
}

pub fn choose_line(tab: BrowserTab, line: Str) {
  throw = throw_of(line)
  tab.click("Square {throw.row + 1}")
  tab.click("Stride {throw.stride}")
}

pub fn start_throw(tab: BrowserTab, line: Str) {
  choose_line(tab, line)
  tab.click("Throw")
}

// Throws, and waits for all that follows.
pub fn play(tab: BrowserTab, line: Str) {
  start_throw(tab, line)
  wait(10s)
}

// The line whose buttons are pressed. With no square chosen, it's just the stride.
pub fn chosen_line(tab: BrowserTab) -> Text {
  tab.texts(css(".controls [aria-pressed=true]")).join("/")
}

pub fn start_game(tab: BrowserTab, title: Str) {
  tab.click("New game")
  tab.click(css(".choice", showing: title))
}

// The leaf whose button is pressed, if any is.
pub fn picked(tab: BrowserTab) -> List<Text> { tab.texts(css(".leaves [aria-pressed=true]")) }

pub fn promised(tab: BrowserTab) -> Text { tab.texts(css(".promise")).join("") }

pub fn plan_button(text: Str) -> Text { css(".plan", text: text) }
