// The menu in which a new game is chosen.
import test_tabs { css, role }
import ../helpers/games { b_is_threatened, harvest_solution }
import ../helpers/tabs { open_game, play }

with test_tabs

test "closing the menu keeps the game, and the player is warned of a meeting" {
  tab = open_game(:friends, b_is_threatened)
  tab.click("New game")
  expect tab.has_text(role(:dialog), "This will replace the game")
  tab.click("Cancel")
  expect tab.texts(css(".prompt"))
    == ["Violet's turn. Gold will take B3 unless you cancel the wave."]
}

test "a solved puzzle is replaced with no warning, and after Undo there's one, but it's still won" {
  set_time_limit(120s)
  warning = "This will replace the game that you're playing."
  tab = open_game(:puzzle(:harvest))
  for line in harvest_solution { play(tab, line) }
  expect tab.is_visible("Solved")
  tab.click("New game")
  expect tab.is_visible("Duel a rival") and not tab.is_visible(warning)
  tab.click("Cancel")

  tab.click("Undo")
  expect tab.count(css(".result")) == 0
  expect tab.is_visible("Turn 3") and tab.texts(css(".points")) == ["0", "0"]
  tab.click("New game")
  expect tab.is_visible(warning) and tab.texts(css(".choice:has(.badge) strong")) == ["Harvest Won"]
}
