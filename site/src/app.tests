// The page as a whole. Each of its parts has its tests beside it, in state/ or views/.
import test_tabs { css, wait }
import ./helpers/tabs { choose_line, open_game, open_page, play, promised, start_game }

with test_tabs

test "a first visit is a duel, in which the rival answers and the turn comes back" {
  tab = open_page()
  expect tab.texts(css(".score h2")) == ["You", "Duckling"]
  play(tab, "5/4")
  expect tab.is_visible("Turn 3") and tab.is_enabled("Square 1")
  expect (tab.count(css(".gold .stone")), tab.count(css(".violet .stone"))) == (9, 9)
}

test "random clicks and keys break nothing" {
  set_time_limit(120s)
  open_game(:friends).run_random_steps(60)
}

test "the README's example runs as shown" {
  set_time_limit(120s)
  tab = open_page()
  start_game(tab, "First meeting")
  wait(5s)
  choose_line(tab, "3/5")
  expect promised(tab) == "Takes A3 on turn 5."
  tab.click("Throw")
  wait(10s)
  expect tab.texts(css(".result h2")) == ["Solved"]
}
