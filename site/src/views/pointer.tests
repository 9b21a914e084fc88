// Aiming by pointing at the pond. test/double_press.mjs tries when a double press throws.
import test_tabs { css, wait }
import ../helpers/canvas { click_cell, painted_row, point_at_cell }
import ../helpers/games { b_is_threatened, quiet_game, saved_game }
import ../helpers/tabs { Screen, chosen_line, open_game, open_page, play }

with test_tabs

test "a click chooses a line, a drag moves it, and hovering then leaves it alone" {
  tab = open_game(:friends)
  click_cell(tab, 13, 6)
  expect chosen_line(tab) == "7/5"
  tab.pointer_down()
  point_at_cell(tab, 4, 0)
  tab.pointer_up()
  point_at_cell(tab, 8, 8)
  expect chosen_line(tab) == "1/3"
  expect painted_row(tab, 0) == "..g.g....L...."
  click_cell(tab, -1, 2)
  expect chosen_line(tab) == "3/3"
}

test "a touch that's interrupted chooses nothing" {
  tab = open_game(:puzzle(:meet), screen: Screen { width: 390, height: 760 })
  wait(500ms)
  tab.finger_down(css("canvas"), 100.0, 100.0)
  tab.cancel_touch()
  expect tab.is_disabled("Throw") and tab.is_visible("if nobody throws again")
}

test "a tap chooses a line, and the mouse can then pass over the pond without moving it" {
  tab = open_game(:friends)
  tab.tap(css("canvas"))
  chosen = chosen_line(tab)
  point_at_cell(tab, 13, 0)
  expect tab.is_enabled("Throw") and chosen_line(tab) == chosen
}

test "a drag ends even if it's let go off the pond" {
  tab = open_game(:friends)
  point_at_cell(tab, 4, 4)
  tab.pointer_down()
  point_at_cell(tab, 4, -2)
  tab.pointer_up()
  point_at_cell(tab, 13, 8)
  expect chosen_line(tab) == "1/3"
}

test "a double click on a button that uncovers the pond does just what a click does" {
  set_time_limit(120s)
  under_way = saved_game(:friends, b_is_threatened)
  (saved, opener, button): (Str, Str?, Str) = each(
    (saved_game(:puzzle(:pair), "1/3 1/3"), none, "Try again"),
    (under_way, "New game", css(".choice", showing: "Two and two")),
    (under_way, "New game", "Cancel"),
    (under_way, "How to play", "Back to the pond"),
  )

  // In a window of this shape, each of those buttons is over the pond.
  tab = open_page(saved, screen: Screen { width: 1000, height: 720 })
  pond = tab.bounding_box(css("canvas"))

  var outcomes = List<(Text, Int)>()
  for is_double in [false, true] {
    tab.store(:local, "game", saved)
    tab.reload()
    tab.press("down")
    if opener is some(label) { tab.click(label) }
    expect tab.bounding_box(button).overlaps(pond)
    if is_double { tab.double_click(button) } else { tab.click(button) }
    outcomes.push((chosen_line(tab), tab.count(css(".stone"))))
  }

  expect outcomes[1] == outcomes[0]
}

test "a double click on Play again throws no stone in the new game" {
  tab = open_game(:friends, quiet_game(19))
  play(tab, "9/3")
  tab.double_click("Play again")
  wait(5s)
  expect tab.is_visible("Turn 1") and tab.count(css(".gold .stone")) == 10
}
