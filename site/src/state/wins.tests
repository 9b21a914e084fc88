// Which games are marked as won.
import test_tabs { css, wait }
import ../helpers/games { quiet_game }
import ../helpers/tabs { open_game, play }

with test_tabs

test "a duel is lost, drawn or won by its last stone, and only a win marks the rival as beaten" {
  set_time_limit(120s)

  // Each score has the most that any of the Otter's last lines can get.
  (line, verdict, score) = each(
    ("1/3", "Otter wins", "You 3, Otter 6."),
    ("4/4", "A draw", "You 3, Otter 3."),
    ("2/4", "You win", "You 6, Otter 3."),
  )
  tab = open_game(:duel(:otter), quiet_game(18))
  play(tab, line)
  wait(5s)
  expect tab.texts(css(".result :is(h2, p)")) == [verdict, score]
  tab.reload()
  expect tab.texts(css(".prompt")) == ["{verdict}. {score}"]
  tab.click("Other games")
  beaten = tab.texts(css(".choice:has(.badge) strong"))
  expect if verdict == "You win" { beaten == ["Otter Won"] } else { beaten.is_empty() }
}

test "a puzzle is failed, tried again and solved, and only then marked as won" {
  set_time_limit(120s)
  tab = open_game(:friends)
  tab.click("Learn with a puzzle")
  wait(5s)
  expect tab.is_disabled("Undo") and tab.has_text(css(".prompt"), "First meeting")
  play(tab, "1/3")
  expect tab.is_visible("Not quite") and tab.stored(:local, "wins") is none
  tab.click("Try again")
  wait(5s)
  play(tab, "3/5")
  expect tab.is_visible("Solved")
  tab.click("Next puzzle")
  tab.reload()
  expect tab.has_text(css(".prompt"), "Calm the water")
  tab.click("New game")
  expect tab.texts(css(".choice:has(.badge) strong")) == ["First meeting Won"]
}
