// Throwing, undoing and starting a game.
import test_tabs { css, wait }
import ../helpers/games { quiet_game }
import ../helpers/tabs { open_game, play, start_game, start_throw }

with test_tabs

test "Undo takes back a throw and the rival's answer, even while they're being shown" {
  set_time_limit(120s)
  tab = open_game(:duel(:otter))
  expect tab.is_disabled("Undo")
  play(tab, "2/4")
  before = tab.screen()
  start_throw(tab, "6/4")
  wait(each(100ms, 2s, 10s))
  tab.click("Undo")
  tab.hover(css("h1"))
  wait(5s)
  expect tab.screen() == before
}

test "a new game that's begun while a stone is in the air has nothing of the old one" {
  tab = open_game(:friends, quiet_game(19))
  start_throw(tab, "9/3")
  start_game(tab, "Heron")
  wait(5s)
  expect tab.is_visible("Turn 1") and tab.texts(css(".points")) == ["0", "0"]
  expect tab.texts(css(".score h2")) == ["You", "Heron"] and tab.is_disabled("Throw")
}

test "Crosswind's rival throws as its brief says" {
  set_time_limit(120s)
  tab = open_game(:puzzle(:crosswind))
  expect tab.has_text(
    css(".prompt"),
    "square 8 with stride 3, and then from square 9 with stride 5.",
  )
  play(tab, "8/4")
  play(tab, "3/5")
  wait(5s)
  stories = tab.texts(css(".history li")).reversed()
  expect stories[1].starts_with("2 Rival throws from square 8, stride 3.")
  expect stories[3].starts_with("4 Rival throws from square 9, stride 5.")
  expect tab.texts(css(".prompt")) == ["Solved. You 9, Rival 0."]
}
