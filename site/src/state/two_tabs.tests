// One game in several tabs, which saving.stet keeps in step.
import test_tabs { css, wait }
import ../helpers/games { b_is_threatened, saved_game }
import ../helpers/tabs { open_game, open_page, start_throw }

with test_tabs

test "two tabs play one game, and each drops its line when the other moves" {
  first = open_game(:friends)
  second = open_page()
  second.click("Square 9")
  start_throw(first, "1/3")
  wait(100ms)
  expect second.is_visible("Turn 2") and second.is_disabled("Throw")
  second.click("Undo")
  wait(5s)
  expect first.is_visible("Turn 1") and first.is_enabled("Square 1")
}

test "a throw in one tab, while the other's stone is in the air, leaves both with both stones" {
  set_time_limit(120s)
  first = open_game(:friends)
  second = open_page()
  start_throw(first, "1/5")
  wait(100ms)
  expect first.is_visible("Gold throws…")
  start_throw(second, "9/3")
  wait(5s)
  for tab in [first, second] {
    expect tab.texts(css(".history li"))
      == ["2 Violet throws from square 9, stride 3.", "1 Gold throws from square 1, stride 5."]
    expect tab.is_visible("Turn 3") and tab.is_enabled("Square 1")
  }
}

test "a tab that has missed another's throws doesn't save over them" {
  tab = open_game(:friends)
  tab.store(:local, "game", saved_game(:friends, b_is_threatened), is_heard: false)
  start_throw(tab, "5/5")
  tab.reload()
  expect tab.is_visible("Turn 4")
}

test "a tab that's behind catches up, in place of changing a game that nobody has seen in it" {
  set_time_limit(120s)
  newer = each(saved_game(:friends, "7/3 9/3 1/3 2/4"), saved_game(:duel(:frog), "2/5 3/5 4/5 5/5"))
  tab = open_game(:friends, b_is_threatened)
  tab.click("Square 1")
  tab.store(:local, "game", newer, is_heard: false)
  tab.click(each("Undo", "Throw"))
  expect tab.stored(:local, "game") == newer
  expect tab.is_visible("Turn 5") and tab.is_disabled("Throw")
}
