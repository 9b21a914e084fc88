// What picks a leaf, and what ends the pick.
import test_tabs { css }
import ../helpers/canvas { click_cell }
import ../helpers/games { b_is_threatened, saved_game }
import ../helpers/tabs { chosen_line, open_game, open_page, picked, play, start_game }

with test_tabs

test "the pick ends when it's made again, at Escape, and at any change to the game" {
  set_time_limit(120s)
  tab = open_game(:friends, b_is_threatened)
  tab.click("Pick B3")
  expect picked(tab) == ["B3"]
  match each("again", "escape", "new game", "another tab", "missed throw") {
    "again" => tab.click("Pick B3")
    "escape" => tab.press("escape")
    "new game" => start_game(tab, "Frog")
    "another tab" => tab.store(:local, "game", saved_game(:friends, "7/3 9/3 1/4"))
    else => {
      tab.store(:local, "game", saved_game(:friends, "7/3"), is_heard: false)
      tab.click("Undo")
    }
  }

  expect picked(tab).is_empty() and tab.count(css(".plan")) == 0
}

test "each tab has its own pick, and a throw in one ends them both" {
  set_time_limit(120s)
  first = open_game(:friends, b_is_threatened)
  second = open_page()
  first.click("Pick B3")
  second.click("Pick K3")
  expect picked(first) == ["B3"] and picked(second) == ["K3"]
  play(second, "2/4")
  expect picked(first).is_empty() and picked(second).is_empty()
}

test "a click on a leaf in the pond still aims, and neither that nor Hint moves the pick" {
  tab = open_game(:friends, b_is_threatened)
  tab.click("Pick K3")
  click_cell(tab, 4, 2)
  expect chosen_line(tab) == "3/4" and picked(tab) == ["K3"]
  tab.click("Hint")
  expect picked(tab) == ["K3"]
}

test "a puzzle has no picking, even in a tab that had a pick" {
  tab = open_game(:friends, b_is_threatened)
  tab.click("Pick K3")
  tab.store(:local, "game", saved_game(:puzzle(:cancel)))
  expect tab.has_text(css(".prompt"), "Calm the water") and tab.count(css(".planner")) == 0
}
