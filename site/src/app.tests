import test_tabs { css, open_tab, wait }
import ./helpers { click_cell, open_game, painted_row, play, point_at_cell, pressed }

with test_tabs

const friends = `{"seed": 1}`

test "a stone's rings are painted where the rules put them, and are there after a reload" {
  tab = open_game(friends)
  expect tab.is_disabled("Throw")
  play(tab, 1, 3)
  expect painted_row(tab, 0) == ".g.g.g...L...."
  play(tab, 1, 3)
  tab.reload()
  expect painted_row(tab, 0) == "g.g.g.g.vLv.v."
}

test "a click chooses a line, a drag moves it, and hovering then leaves it alone" {
  tab = open_game(friends)
  click_cell(tab, 13, 6)
  expect pressed(tab) == ["7", "5"]
  tab.pointer_down()
  point_at_cell(tab, 4, 0)
  tab.pointer_up()
  point_at_cell(tab, 8, 8)
  expect pressed(tab) == ["1", "3"]
  expect painted_row(tab, 0) == "..g.g....L...."
  click_cell(tab, -1, 2)
  expect pressed(tab) == ["3", "3"]
}
