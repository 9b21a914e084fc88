import test_tabs { BrowserTab, css, role, wait }
import ../helpers/canvas { badge_of, click_cell }
import ../helpers/games { b_is_threatened, b_is_won, saved_game }
import ../helpers/tabs {
  chosen_line, open_game, open_page, phone, picked, play, promised, start_game, touch,
}
import ../rules/puzzles { Puzzle }

with test_tabs

// All that the list shows, from top to bottom.
fn list(tab: BrowserTab) -> List<Text> { tab.texts(css(".plans :is(p, h3, button)")) }

fn plan(text: Str) -> Text { css(".plan", text: text) }

test "a leaf's list has its five best plans, and the rest on request" {
  set_time_limit(120s)
  tab = open_game(:friends)
  expect list(tab) == ["Pick a leaf to see the plans that take it or save it."]
  tab.click("Pick B3")
  five = list(tab)
  expect five == [
    "Plans suppose that Violet throws nothing more.",
    "Take B3 with two stones",
    "7/4 then 3/3 turn 4, gain 9",
    "8/4 then 6/5 turn 5, gain 9",
    "9/3 then 7/5 turn 6, gain 6",
    "9/4 then 3/5 turn 6, gain 6",
    "7/3 then 1/3 turn 4, gain 3",
    "Show 4 more",
  ]

  tab.click("Show 4 more")
  expect list(tab)[..7] == five[..7]
  expect list(tab)[10..] == ["9/5 then 7/3 turn 6, gain 3", "Show fewer"]

  tab.click("Pick C4")
  expect picked(tab) == ["C4"]
  expect list(tab) == ["There's no plan for C4. Plans suppose that Violet throws nothing more."]
  tab.click("Pick B3")
  expect list(tab) == five
}

test "choosing a plan chooses its first line, and leaves the game, the pick and the list alone" {
  set_time_limit(120s)
  tab = open_game(:friends)
  saved = tab.stored(:local, "game")
  tab.click("Pick B3")
  before = list(tab)
  best = plan("7/4 then 3/3 turn 4, gain 9")
  if each(true, false) { tab.click(best) } else { tab.double_click(best) }
  expect chosen_line(tab) == "7/4" and promised(tab) == "Takes or saves nothing yet."
  expect tab.texts(css(".plan[aria-pressed=true]")) == ["7/4 then 3/3 turn 4, gain 9"]
  expect picked(tab) == ["B3"] and list(tab) == before
  expect tab.is_visible("Turn 1") and tab.stored(:local, "game") == saved
}

test "a save that's chosen and thrown keeps the leaf afloat, and ends the pick" {
  set_time_limit(120s)
  tab = open_game(:friends, b_is_threatened)
  tab.click("Pick B3")
  tab.click("Show 1 more")
  expect list(tab) == [
    "Plans suppose that Gold throws nothing more.",
    "Save B3",
    "2/4 gain 6",
    "3/4 gain 6",
    "4/4 gain 6",
    "2/5 gain 3",
    "3/5 gain 3",
    "4/5 gain 3",
    "Show fewer",
    "Take B3 with two stones",
    "2/4 then 7/5 turn 9, gain 12",
    "3/4 then 7/5 turn 9, gain 12",
    "4/4 then 7/5 turn 9, gain 9",
  ]

  tab.click(plan("2/4 gain 6"))
  expect promised(tab) == "Saves B3. Takes K3 on turn 7."
  tab.click("Throw")
  expect picked(tab).is_empty() and tab.is_disabled("Pick B3")
  wait(5s)
  expect picked(tab).is_empty() and tab.is_enabled("Pick B3") and tab.is_visible("Turn 5")
}

test "the takes come before the saves, and a group of five has no more to show" {
  tab = open_game(:friends, "9/5 9/3 1/5")
  tab.click("Pick K3")
  expect list(tab)[1..] == [
    "Take K3", "6/3 turn 7, gain 6",
    "Save K3", "1/3 gain 3", "1/5 gain 3", "5/3 gain 3", "5/5 gain 3", "6/4 gain 3",
  ]

  tab.click("Undo")
  expect picked(tab).is_empty()
}

test "the list says when a leaf is already due" {
  tab = open_game(:friends, "7/5 8/4 4/3 5/5")
  tab.click("Pick F3")
  expect list(tab) == [
    "F3 is already due to Gold on turn 6. Plans suppose that Violet throws nothing more.",
    "Take F3",
    "3/4 turn 5, gain 3",
    "1/4 turn 5, gain 0",
    "2/4 turn 5, gain 0",
  ]
}

test "against a rival, a leaf that's due may have no plan, and one that's won has no button" {
  set_time_limit(120s)
  tab = open_game(:duel(:otter), "{b_is_won} 9/3")
  expect tab.texts(css(".leaves button")) == ["A3", "C4", "D3", "E3", "F3", "G3", "J3", "K3"]
  tab.click("Pick K3")
  expect list(tab) == [
    "K3 is already due to you on turn 10. There's no plan that takes it sooner. Plans suppose that Otter throws nothing more.",
  ]
}

test "the pick ends when it's made again, at Escape, and at any change to the game" {
  set_time_limit(120s)
  tab = open_game(:friends, b_is_threatened)
  tab.click("Pick B3")
  expect picked(tab) == ["B3"]
  match each("again", "escape", "new game", "another tab", "missed throw") {
    "again" => tab.click("Pick B3")
    "escape" => tab.press("escape")
    "new game" => start_game(tab, "Frog")
    "another tab" => tab.store(:local, "game", saved_game(:friends, "7/3 9/3 1/4"))
    else => {
      tab.store(:local, "game", saved_game(:friends, "7/3"), is_heard: false)
      tab.click("Undo")
    }
  }

  expect picked(tab).is_empty() and tab.count(css(".plan")) == 0
}

test "each tab has its own pick, and a throw in one ends them both" {
  set_time_limit(120s)
  first = open_game(:friends, b_is_threatened)
  second = open_page()
  first.click("Pick B3")
  second.click("Pick K3")
  expect picked(first) == ["B3"] and picked(second) == ["K3"]
  play(second, "2/4")
  expect picked(first).is_empty() and picked(second).is_empty()
}

test "a click on a leaf in the pond still aims, and neither that nor Hint moves the pick" {
  tab = open_game(:friends, b_is_threatened)
  tab.click("Pick K3")
  click_cell(tab, 4, 2)
  expect chosen_line(tab) == "3/4" and picked(tab) == ["K3"]
  tab.click("Hint")
  expect picked(tab) == ["K3"]
}

test "the keyboard can pick a leaf, choose a plan and throw it" {
  set_time_limit(120s)
  tab = open_game(:friends, b_is_threatened)
  tab.focus("Stride 5")
  for key in ["tab", "tab", "enter"] { tab.press(key) }
  expect picked(tab) == ["B3"]
  for _ in 0..10 { tab.press("tab") }
  tab.press("space")
  expect chosen_line(tab) == "3/4"
  tab.press("t")
  expect tab.is_visible("Violet throws…")
}

test "a puzzle has no picking, even in a tab that had a pick" {
  tab = open_game(:friends, b_is_threatened)
  tab.click("Pick K3")
  tab.store(:local, "game", saved_game(:puzzle(:cancel)))
  expect tab.has_text(css(".prompt"), "Calm the water") and tab.count(css(".planner")) == 0
}

test "How to play explains plans" {
  tab = open_game(:friends)
  tab.click("How to play")
  expect tab.has_text(role(:dialog), "a plan's gain is what it adds to your final lead")
}

// The page is at its top, and all that a turn needs is on the screen, with none over another.
fn expect_in_view(tab: BrowserTab, width: Int, height: Int) {
  parts = ".scores, .tools, .prompt, canvas, .promise, .controls button, .leaves button, .reminder, .plans"
  boxes = tab.bounding_boxes(css(parts))
  expect boxes.size >= 18 and not tab.overflows_horizontally(css("html"))
  for i, box in boxes {
    expect box.x >= 0.0 and box.x + box.width <= F64(width)
    expect box.y >= 0.0 and box.y + box.height <= F64(height)
    expect boxes[..i].all(other => not other.overlaps(box))
  }
}

test "on a phone, either way up, a leaf is picked and saved with the whole pond in view" {
  set_time_limit(120s)
  (width, height) = each((844, 390), (390, 760), (390, 700))
  tab = open_game(:friends, b_is_threatened, screen: phone(width, height))
  pond = tab.bounding_box(css("canvas"))
  expect_in_view(tab, width, height)

  // J has one of Violet's rings under it.
  wait(500ms)
  expect badge_of(tab, 9, 6) == "."

  touch(tab, "Pick B3")
  touch(tab, plan("2/4 gain 6"))
  expect promised(tab) == "Saves B3. Takes K3 on turn 7."
  expect_in_view(tab, width, height)
  expect tab.bounding_box(css("canvas")) == pond

  touch(tab, "Throw")
  wait(500ms)
  expect badge_of(tab, 9, 6) == "v"
  wait(5s)
  expect tab.is_visible("Turn 5") and tab.is_enabled("Pick B3")
}

test "on a phone, the last plan is reached by swiping the list, and the pond stays put" {
  set_time_limit(120s)
  (width, height) = each((844, 390), (390, 760), (390, 700))
  tab = open_game(:friends, b_is_threatened, screen: phone(width, height))
  touch(tab, "Pick B3")
  for _ in 0..3 {
    tab.finger_down(css(".plans"), 50.0, 130.0)
    tab.finger_move(css(".plans"), 50.0, 10.0)
    tab.finger_up()
  }

  touch(tab, plan("4/4 then 7/5 turn 9, gain 9"))
  expect chosen_line(tab) == "4/4"
  expect_in_view(tab, width, height)
}

test "on a phone, a long prompt or a long sentence leaves everything in view" {
  set_time_limit(120s)
  (width, height) = each((844, 390), (390, 760), (390, 700))
  (saved, longest) = each(
    (saved_game(:friends, "3/5 7/5 7/4 5/5 3/4 5/4"), ".prompt"),
    (saved_game(:friends, "6/4 4/4 4/5 4/5 6/5 9/3 8/4 5/5 8/4"), ".promise"),
    (saved_game(:puzzle(:meet)), ".prompt"),
  )
  tab = open_page(saved, screen: phone(width, height))
  touch(tab, "Square 5")
  expect tab.texts(css(longest))[0].size > 100
  expect_in_view(tab, width, height)
}

// Plays the first line of 7/4 then 3/3, and Violet's 9/3, by touch alone.
fn begin_plan_by_touch(tab: BrowserTab) {
  for target in ["Pick B3", plan("7/4 then 3/3 turn 4, gain 9"), "Throw"] { touch(tab, target) }
  wait(5s)
  for target in ["Square 9", "Stride 3", "Throw"] { touch(tab, target) }
  wait(5s)
}

test "on a phone, either way up, a reminder is chosen and thrown with the whole pond in view" {
  set_time_limit(120s)
  (width, height) = each((844, 390), (390, 760), (390, 700))
  tab = open_game(:friends, screen: phone(width, height))
  pond = tab.bounding_box(css("canvas"))
  begin_plan_by_touch(tab)
  expect tab.is_visible("Turn 3") and tab.is_visible("Finish B3")
  expect_in_view(tab, width, height)

  touch(tab, plan("3/3 turn 4, gain 9"))
  expect promised(tab) == "Takes A3 on turn 6. Takes B3 on turn 4. Takes F3 on turn 5."
  expect_in_view(tab, width, height)
  expect tab.bounding_box(css("canvas")) == pond

  touch(tab, "Throw")
  wait(5s)
  expect tab.is_visible("Turn 4")
}

test "on a phone, a reminder stays put while the list under it is swiped" {
  set_time_limit(120s)
  tab = open_game(:friends, screen: phone(844, 390))
  begin_plan_by_touch(tab)
  place = tab.bounding_box(css(".reminder"))
  touch(tab, "Pick B3")
  top = tab.bounding_box(css(".plans p")).y
  tab.finger_down(css(".plans"), 50.0, 80.0)
  tab.finger_move(css(".plans"), 50.0, 10.0)
  tab.finger_up()
  expect tab.bounding_box(css(".plans p")).y < top and tab.bounding_box(css(".reminder")) == place
  expect_in_view(tab, 844, 390)
}

test "on a small phone on its side, a stone is thrown with the whole pond and every leaf in view" {
  set_time_limit(120s)
  (width, height) = each((568, 320), (600, 360))
  tab = open_game(:friends, screen: phone(width, height))
  expect_in_view(tab, width, height)
  expect tab.count(css(".leaves button")) == 10
  for target in ["Square 7", "Stride 4", "Throw"] { touch(tab, target) }
  expect tab.stored(:local, "game") == saved_game(:friends, "7/4")
}

test "on a small phone on its side, a long brief leaves all of Throw in view" {
  (puzzle, width, height) = each((Puzzle.meet, 667, 375), (Puzzle.crosswind, 640, 360))
  expect_in_view(open_game(:puzzle(puzzle), screen: phone(width, height)), width, height)
}

// Whether the list has all of this plan in it, above the fade at its foot.
fn shows_whole(tab: BrowserTab, text: Str) -> Bool {
  (frame, box) = (tab.bounding_box(css(".plans")), tab.bounding_box(plan(text)))
  frame.y <= box.y and box.y + box.height <= frame.y + frame.height - 8.0
}

test "on a short phone on its side, a reminder leaves room for the sentence and for each plan" {
  set_time_limit(120s)
  (width, height) = each((750, 292), (800, 280), (568, 320))
  tab = open_game(:friends, screen: phone(width, height))
  tab.tap("Pick B3")
  play(tab, "7/4")
  play(tab, "9/3")
  expect tab.texts(css(".reminder :is(h3, button)")) == ["Finish B3", "3/3 turn 4, gain 9"]
  expect_in_view(tab, width, height)

  for target in [plan("3/3 turn 4, gain 9"), "Pick K3"] { touch(tab, target) }
  expect promised(tab) == "Takes A3 on turn 6. Takes B3 on turn 4. Takes F3 on turn 5."
  reminder = tab.bounding_box(css(".reminder"))
  for text in ["6/5 turn 6, gain 3", "7/5 turn 6, gain 3"] {
    for _ in 0..10 {
      if not shows_whole(tab, text) { tab.scroll_by(css(".plans"), 0.0, 10.0) }
    }

    expect shows_whole(tab, text)
  }

  expect_in_view(tab, width, height)
  expect tab.bounding_box(css(".reminder")) == reminder
}
