// Running the pond forward, with the slider or with the mouse or the keyboard on a figure.
import test_tabs { css, wait }
import ../helpers/canvas { color_near, painted_row, shows_future }
import ../helpers/figures { counts, figure }
import ../helpers/games { b_is_threatened, b_is_won, saved_game }
import ../helpers/tabs { chosen_line, open_game, play, start_throw }

with test_tabs

test "looking ahead paints the rings where they will be, and a throw goes back to the present" {
  set_time_limit(120s)
  tab = open_game(:friends, "1/3")
  tab.type("Look ahead", "2")
  wait(1s)
  expect painted_row(tab, 0) == ".g...g.g.L...."
  expect tab.is_visible("The pond as it will be after turn 3.") and tab.is_visible("Turn 2")

  tab.hover(figure(1, 6))
  wait(1s)
  expect painted_row(tab, 0) == ".........L...."

  play(tab, "1/3")
  expect tab.value("Look ahead") == "0" and painted_row(tab, 0) == "g.g.g.g.vLv.v."
}

test "pointing at a figure lights the rings that make it, and dims the rest" {
  tab = open_game(:friends, b_is_threatened)
  tab.hover(css(".lifts"))
  wait(1s)
  expect tab.is_visible("3 gold rings and 0 violet")

  // The ring round (4, 0) passes through both B and (6, 0). The one through (11, 5) misses B.
  expect color_near(tab, 6, 0).r > 150 and color_near(tab, 11, 5).r < 100
}

test "the pond comes back to the present when the figure under the mouse loses its row" {
  // Gold takes K, whose row is the last, on this turn.
  tab = open_game(:friends, "{b_is_won} 6/5 1/3")
  start_throw(tab, "9/3")
  tab.hover(figure(tab.count(css("tbody tr")), 6))
  wait(5s)
  tab.hover(css("h1"))
  wait(1s)

  // E is afloat, though it's due to be taken.
  expect painted_row(tab, 7)[6] == 'L'
}

test "however the game moves on under a figure, the slider has the pond once the mouse has gone" {
  set_time_limit(120s)

  // The hint's line takes the puzzle's only leaf, which empties the table.
  tab = open_game(:puzzle(:meet))
  tab.click("Hint")
  tab.click("Throw")
  tab.hover(figure(1, 6))
  match each("leaf taken", "undone", "another tab") {
    "leaf taken" => wait(8s)
    "undone" => tab.press("u")
    else => tab.store(:local, "game", saved_game(:friends, b_is_threatened))
  }

  tab.hover(css("h1"))
  expect not shows_future(tab)
  if tab.is_enabled("Look ahead") {
    tab.type("Look ahead", "1")
    expect shows_future(tab)
  }
}

test "the keyboard can find out which rings make a figure" {
  tab = open_game(:friends, b_is_won)
  tab.focus("Look ahead")
  tab.press("shift+tab")
  wait(1s)

  // On turn 8, A has Gold's rings round (2, 0) and (4, 0), and Violet's round (5, 6).
  expect counts(tab) == ["2 gold rings and 1 violet"] and shows_future(tab)
}

test "a click on a figure leaves the arrows to aim, and the pond in the present" {
  tab = open_game(:friends, b_is_threatened)
  tab.click(css(".lifts"))
  tab.hover(css("h1"))
  tab.press("down")
  expect chosen_line(tab) == "5/4" and not shows_future(tab)
}
