// The menu in which a new game is chosen.
import test_tabs { css, role }
import ../helpers/games { b_is_threatened }
import ../helpers/tabs { open_game }

with test_tabs

test "closing the menu keeps the game, and the player is warned of a meeting" {
  tab = open_game(:friends, b_is_threatened)
  tab.click("New game")
  expect tab.has_text(role(:dialog), "This will replace the game")
  tab.click("Cancel")
  expect tab.texts(css(".prompt"))
    == ["Violet's turn. Gold will take B3 unless you cancel the wave."]
}
