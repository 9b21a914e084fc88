// What How to play explains.
import test_tabs { role }
import ../helpers/games { b_is_threatened }
import ../helpers/tabs { open_game, touch_screen }

with test_tabs

test "How to play mentions the tap" {
  tab = open_game(:friends, b_is_threatened, screen: touch_screen)
  tab.tap("How to play")
  expect tab.has_text(role(:dialog), "a figure, point at it, tap it,")
}

test "How to play explains plans" {
  tab = open_game(:friends)
  tab.click("How to play")
  expect tab.has_text(role(:dialog), "a plan's gain is what it adds to your final lead")
}

test "How to play mentions reminders" {
  tab = open_game(:friends)
  tab.click("How to play")
  expect tab.has_text(role(:dialog), "a reminder at the top of the plans offers the second")
}
