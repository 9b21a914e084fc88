// A picked leaf's list of plans.
import test_tabs { BrowserTab, css, wait }
import ../helpers/games { b_is_threatened, b_is_won }
import ../helpers/tabs { chosen_line, open_game, picked, plan_button, promised }

with test_tabs

// All that the list shows, from top to bottom.
fn list(tab: BrowserTab) -> List<Text> { tab.texts(css(".plans :is(p, h3, button)")) }

test "a leaf's list has its five best plans, and the rest on request" {
  set_time_limit(120s)
  tab = open_game(:friends)
  expect list(tab) == ["Pick a leaf to see the plans that take it or save it."]
  tab.click("Pick B3")
  five = list(tab)
  expect five == [
    "Plans suppose that Violet throws nothing more.",
    "Take B3 with two stones",
    "7/4 then 3/3 turn 4, gain 9",
    "8/4 then 6/5 turn 5, gain 9",
    "9/3 then 7/5 turn 6, gain 6",
    "9/4 then 3/5 turn 6, gain 6",
    "7/3 then 1/3 turn 4, gain 3",
    "Show 4 more",
  ]

  tab.click("Show 4 more")
  expect list(tab)[..7] == five[..7]
  expect list(tab)[10..] == ["9/5 then 7/3 turn 6, gain 3", "Show fewer"]

  tab.click("Pick C4")
  expect picked(tab) == ["C4"]
  expect list(tab) == ["There's no plan for C4. Plans suppose that Violet throws nothing more."]
  tab.click("Pick B3")
  expect list(tab) == five
}

test "Show fewer hides a chosen plan, and keeps its line and the pick" {
  set_time_limit(120s)
  tab = open_game(:friends)
  for target in ["Pick B3", "Show 4 more", plan_button("9/5 then 7/3 turn 6, gain 3")] {
    tab.click(target)
  }

  expect tab.count(css(".plan[aria-pressed=true]")) == 1
  tab.click("Show fewer")
  expect tab.count(css(".plan")) == 5 and tab.count(css(".plan[aria-pressed=true]")) == 0
  expect picked(tab) == ["B3"] and chosen_line(tab) == "9/5"
}

test "choosing a plan chooses its first line, and leaves the game, the pick and the list alone" {
  set_time_limit(120s)
  tab = open_game(:friends)
  saved = tab.stored(:local, "game")
  tab.click("Pick B3")
  before = list(tab)
  best = plan_button("7/4 then 3/3 turn 4, gain 9")
  if each(true, false) { tab.click(best) } else { tab.double_click(best) }
  expect chosen_line(tab) == "7/4" and promised(tab) == "Takes or saves nothing yet."
  expect tab.texts(css(".plan[aria-pressed=true]")) == ["7/4 then 3/3 turn 4, gain 9"]
  expect picked(tab) == ["B3"] and list(tab) == before
  expect tab.is_visible("Turn 1") and tab.stored(:local, "game") == saved
}

test "a save that's chosen and thrown keeps the leaf afloat, and ends the pick" {
  set_time_limit(120s)
  tab = open_game(:friends, b_is_threatened)
  tab.click("Pick B3")
  tab.click("Show 1 more")
  expect list(tab) == [
    "Plans suppose that Gold throws nothing more.",
    "Save B3",
    "2/4 gain 6",
    "3/4 gain 6",
    "4/4 gain 6",
    "2/5 gain 3",
    "3/5 gain 3",
    "4/5 gain 3",
    "Show fewer",
    "Take B3 with two stones",
    "2/4 then 7/5 turn 9, gain 12",
    "3/4 then 7/5 turn 9, gain 12",
    "4/4 then 7/5 turn 9, gain 9",
  ]

  tab.click(plan_button("2/4 gain 6"))
  expect promised(tab) == "Saves B3. Takes K3 on turn 7."
  tab.click("Throw")
  expect picked(tab).is_empty() and tab.is_disabled("Pick B3")
  wait(5s)
  expect picked(tab).is_empty() and tab.is_enabled("Pick B3") and tab.is_visible("Turn 5")
}

test "the takes come before the saves, and a group of five has no more to show" {
  tab = open_game(:friends, "9/5 9/3 1/5")
  tab.click("Pick K3")
  expect list(tab)[1..] == [
    "Take K3", "6/3 turn 7, gain 6",
    "Save K3", "1/3 gain 3", "1/5 gain 3", "5/3 gain 3", "5/5 gain 3", "6/4 gain 3",
  ]

  tab.click("Undo")
  expect picked(tab).is_empty()
}

test "the list says when a leaf is already due" {
  tab = open_game(:friends, "7/5 8/4 4/3 5/5")
  tab.click("Pick F3")
  expect list(tab) == [
    "F3 is already due to Gold on turn 6. Plans suppose that Violet throws nothing more.",
    "Take F3",
    "3/4 turn 5, gain 3",
    "1/4 turn 5, gain 0",
    "2/4 turn 5, gain 0",
  ]
}

test "against a rival, a leaf that's due may have no plan, and one that's won has no button" {
  set_time_limit(120s)
  tab = open_game(:duel(:otter), "{b_is_won} 9/3")
  expect tab.texts(css(".leaves button")) == ["A3", "C4", "D3", "E3", "F3", "G3", "J3", "K3"]
  tab.click("Pick K3")
  expect list(tab) == [
    "K3 is already due to you on turn 10. There's no plan that takes it sooner. Plans suppose that Otter throws nothing more.",
  ]
}

test "the keyboard can pick a leaf, choose a plan and throw it" {
  set_time_limit(120s)
  tab = open_game(:friends, b_is_threatened)
  tab.focus("Stride 5")
  for key in ["tab", "tab", "enter"] { tab.press(key) }
  expect picked(tab) == ["B3"]
  for _ in 0..10 { tab.press("tab") }
  tab.press("space")
  expect chosen_line(tab) == "3/4"
  tab.press("t")
  expect tab.is_visible("Violet throws…")
}
