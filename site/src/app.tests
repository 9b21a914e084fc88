import test_tabs { css }
import ./helpers/games { b_is_threatened }
import ./helpers/tabs { chosen_line, open_game, open_page, play }
import ./rules/rivals { Rival }

with test_tabs

test "a first visit is a duel, in which the rival answers and the turn comes back" {
  tab = open_page()
  expect tab.texts(css(".score h2")) == ["You", "Duckling"]
  play(tab, "5/4")
  expect tab.is_visible("Turn 3") and tab.is_enabled("Square 1")
  expect (tab.count(css(".gold .stone")), tab.count(css(".violet .stone"))) == (9, 9)
}

test "a hint chooses a line that meets the threat, and doesn't throw it" {
  tab = open_game(:friends, b_is_threatened)
  tab.click("Hint")
  expect tab.texts(css(".spoiled")) == ["Stopped Gold takes B3"] and tab.is_enabled("Throw")
}

test "a hint is the Heron's line, whoever the rival is" {
  set_time_limit(120s)
  rival = Rival.all[each(0..Rival.all.size)]
  tab = open_game(:duel(rival), "7/3 9/3")
  tab.click("Hint")
  expect chosen_line(tab) == "4/4"
}

test "random clicks and keys break nothing" {
  set_time_limit(120s)
  open_game(:friends).run_random_steps(60)
}
