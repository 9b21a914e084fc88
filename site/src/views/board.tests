import test_tabs { BrowserTab, css, wait }
import ../helpers { open_game, pressed }

with test_tabs

fn open_on_phone() -> BrowserTab {
  tab = open_game(`{"mode": {"puzzle": "meet"}, "seed": 1}`)
  tab.resize(390, 760)
  wait(500ms)
  tab
}

test "on a phone the pond stands upright, and fits with its controls" {
  tab = open_on_phone()
  pond = tab.bounding_box(css("canvas"))
  throw = tab.bounding_box("Throw")
  expect pond.height > pond.width and throw.y + throw.height <= 760.0
  expect not tab.overflows_horizontally(css("html"))

  // This is the far end of the last row, which is where a long throw from square 9 sinks.
  (x, y) = (pond.width * 534.0 / 588.0, pond.height * 120.0 / 1020.0)
  tab.finger_down(css("canvas"), x, y)
  tab.finger_up()
  wait(500ms)
  expect pressed(tab) == ["9", "5"] and tab.color_at(css("canvas"), x, y).r == 255

  tab.tap("Square 9")
  expect tab.is_disabled("Throw") and tab.is_visible("if nobody throws again")
}

test "a touch that's interrupted chooses nothing" {
  tab = open_on_phone()
  tab.finger_down(css("canvas"), 100.0, 100.0)
  tab.cancel_touch()
  expect tab.is_disabled("Throw") and tab.is_visible("if nobody throws again")
}

test "a tap chooses a line, and the mouse can then pass over the pond without moving it" {
  tab = open_game(`{"mode": "friends", "seed": 1}`)
  tab.tap(css("canvas"))
  chosen = pressed(tab)
  helpers.point_at_cell(tab, 13, 0)
  expect tab.is_enabled("Throw") and pressed(tab) == chosen
}

test "a drag ends even if it's let go off the pond" {
  tab = open_game(`{"mode": "friends", "seed": 1}`)
  helpers.point_at_cell(tab, 4, 4)
  tab.pointer_down()
  helpers.point_at_cell(tab, 4, -2)
  tab.pointer_up()
  helpers.point_at_cell(tab, 13, 8)
  expect pressed(tab) == ["1", "3"]
}
