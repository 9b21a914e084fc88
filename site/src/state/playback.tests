// What the page shows and allows while a turn plays out.
import test_tabs { css, wait }
import ../helpers/canvas { painted_row, point_at_cell }
import ../helpers/games { b_is_threatened }
import ../helpers/tabs { open_game, start_throw }

with test_tabs

test "a leaf leaves the water and joins the score once the rings have reached it" {
  set_time_limit(120s)
  tab = open_game(:friends, b_is_threatened)
  expect painted_row(tab, 2)[4] == 'L'
  start_throw(tab, "9/3")
  expect tab.texts(css(".points")) == ["0", "0"] and tab.is_visible("Turn 4")
  wait(5s)
  expect tab.texts(css(".points")) == ["3", "0"] and tab.is_visible("Turn 5")
  expect tab.texts(css(".gold .won .leaf")) == ["B3"]
  expect painted_row(tab, 2)[4] == 'g'
}

test "nothing can be thrown while a stone is in the air, and a reload doesn't lose it" {
  tab = open_game(:friends)
  point_at_cell(tab, 4, 0)
  tab.double_click(css("canvas"))
  tab.double_click(css("canvas"))
  expect tab.is_disabled("Throw") and tab.is_disabled("Square 1")
  tab.reload()
  expect tab.is_visible("Turn 2") and tab.is_enabled("Square 1")
  expect (tab.count(css(".gold .stone")), tab.count(css(".violet .stone"))) == (9, 10)
}
