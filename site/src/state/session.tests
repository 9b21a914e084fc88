// Throwing, undoing and starting a game.
import test_tabs { css, wait }
import ../helpers/tabs { open_game, play, start_throw }

with test_tabs

test "Undo takes back a throw and the rival's answer, even while they're being shown" {
  set_time_limit(120s)
  tab = open_game(:duel(:otter))
  expect tab.is_disabled("Undo")
  play(tab, "2/4")
  before = tab.screen()
  start_throw(tab, "6/4")
  wait(each(100ms, 2s, 10s))
  tab.click("Undo")
  tab.hover(css("h1"))
  wait(5s)
  expect tab.screen() == before
}
