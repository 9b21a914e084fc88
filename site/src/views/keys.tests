// Playing from the keyboard.
import test_tabs { css, wait }
import ../helpers/figures { counts }
import ../helpers/games { b_is_threatened }
import ../helpers/tabs { choose_line, chosen_line, open_game, picked, play }

with test_tabs

test "a turn can be played from the keyboard" {
  tab = open_game(:friends)
  for key in ["t", "down", "up", "up", "right", "right"] { tab.press(key) }
  expect chosen_line(tab) == "3/5"
  tab.press("escape")
  expect tab.is_disabled("Throw")
  for key in ["down", "t", "down", "t"] { tab.press(key) }
  wait(5s)
  expect tab.texts(css(".history li")) == ["1 Gold throws from square 5, stride 5."]

  // Violet throws leftward, so the right arrow now shortens the line, unless the slider has it.
  tab.press("right")
  tab.press_in("Look ahead", "right")
  expect chosen_line(tab) == "5/4" and tab.value("Look ahead") == "1"
}

test "a stride with no square chooses the middle one, and the arrows stop at the ends" {
  set_time_limit(120s)
  tab = open_game(:friends)
  tab.click("Stride 3")
  expect chosen_line(tab) == "5/3"
  tab.press("left")
  for _ in 0..6 { tab.press("up") }
  expect chosen_line(tab) == "1/3"
  for _ in 0..10 { tab.press("down") }
  expect chosen_line(tab) == "9/3"
}

test "Escape closes only a figure's tooltip, and a second one clears the line and the pick" {
  set_time_limit(120s)
  tab = open_game(:friends, b_is_threatened)
  tab.click("Pick B3")
  choose_line(tab, "2/4")
  tab.focus("Look ahead")
  for key in ["shift+tab", "down"] { tab.press(key) }
  wait(1s)
  expect counts(tab) == ["3 gold rings and 1 violet"]

  tab.press("escape")
  expect counts(tab).is_empty() and chosen_line(tab) == "2/4" and picked(tab) == ["B3"]
  tab.press("escape")
  expect chosen_line(tab) == "4" and tab.is_disabled("Throw") and picked(tab).is_empty()
}

test "keys do nothing to the game while the rules are open" {
  tab = open_game(:friends, b_is_threatened)
  tab.click("How to play")
  tab.press("u")
  tab.click("Back to the pond")
  expect tab.count(css(".history li")) == 3
}

test "the keys still work after the button that had the focus is disabled" {
  tab = open_game(:friends)
  play(tab, "1/3")
  tab.press("down")
  expect chosen_line(tab) == "5/3"
}

test "holding U down takes back just one throw" {
  tab = open_game(:friends, b_is_threatened)
  tab.key_down("u")
  for _ in 0..3 { tab.key_repeat("u") }
  tab.key_up("u")
  expect tab.is_visible("Turn 3")
}

test "only the arrows repeat while they're held" {
  set_time_limit(120s)
  key = each("t", "u", "h", "escape", "up", "right")
  tab = open_game(:friends, b_is_threatened)
  tab.key_down(key)
  for label in ["Stride 5", "Square 9"] { tab.click(label) }
  before = tab.screen()
  tab.key_repeat(key)
  expect (tab.screen() != before) == (key is "up" | "right")
}
