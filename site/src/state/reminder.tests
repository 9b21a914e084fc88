// When a reminder shows, and what drops it.
import test_tabs { BrowserTab, becomes_true, css, wait }
import ../helpers/games { saved_game }
import ../helpers/tabs {
  choose_line, chosen_line, open_game, open_page, picked, play, promised, start_game, start_throw,
}

with test_tabs

const finish_b: List<Text> = ["Finish B3", "3/3 turn 4, gain 9"]
const offered_line = css(".reminder .plan")

fn reminder(tab: BrowserTab) -> List<Text> { tab.texts(css(".reminder :is(p, h3, button)")) }

fn throw_plan(tab: BrowserTab, leaf: Str, plan: Str) {
  tab.click("Pick {leaf}")
  tab.click(css(".plan", text: plan))
  tab.click("Throw")
  wait(5s)
}

// Gold has thrown the first line of 7/4 then 3/3, and it's Violet's turn.
fn open_with_plan() -> BrowserTab {
  tab = open_game(:friends)
  throw_plan(tab, "B3", "7/4 then 3/3 turn 4, gain 9")
  tab
}

test "a plan's second line is offered on its side's next turn, and finishes the plan" {
  set_time_limit(120s)
  tab = open_with_plan()
  expect tab.is_visible("Turn 2") and reminder(tab).is_empty()
  play(tab, "9/3")
  expect reminder(tab) == finish_b
  expect tab.is_disabled("Throw") and promised(tab) == "" and picked(tab).is_empty()

  tab.click(offered_line)
  expect chosen_line(tab) == "3/3" and picked(tab).is_empty() and tab.is_visible("Turn 3")
  expect promised(tab) == "Takes A3 on turn 6. Takes B3 on turn 4. Takes F3 on turn 5."
  tab.click("Throw")
  expect reminder(tab).is_empty()
  wait(5s)
  play(tab, "9/3")
  expect tab.is_visible("Turn 5") and tab.texts(css(".gold .won .leaf")) == ["B3"]
  expect reminder(tab).is_empty()
}

test "against a rival, the reminder is for the picked leaf, however the line was chosen" {
  set_time_limit(120s)
  (leaf, expected): (Str?, List<Text>) = each(
    ("B3", ["Finish B3", "6/5 turn 5, gain 9"]),
    ("F3", ["Finish F3", "6/5 turn 6, gain 9"]),
    ("C4", []),
    (none, []),
  )
  tab = open_game(:duel(:duckling))
  if leaf is some(label) { tab.click("Pick {label}") }
  start_throw(tab, "8/4")

  // Both throws are already saved, but the turn hasn't come until they've been shown.
  expect reminder(tab).is_empty()
  expect becomes_true(5s, () => tab.is_visible("Duckling throws…")) and reminder(tab).is_empty()
  wait(5s)
  expect tab.texts(css(".history li"))[0].starts_with("2 Duckling throws from square 3, stride 4.")
  expect reminder(tab) == expected
}

test "in a game for two, each side has its own reminder" {
  set_time_limit(120s)
  tab = open_with_plan()
  tab.click("Pick K3")
  tab.click(css(".plan", showing: "9/3 then 5/4"))
  tab.click("Throw")
  wait(5s)
  expect reminder(tab) == finish_b
  play(tab, "3/3")
  expect tab.is_visible("Turn 4") and reminder(tab) == ["Finish K3", "5/4 turn 7, gain 6"]
}

test "a plan that wasn't shown is remembered, and stays through picks, lines, Escape and the slider" {
  set_time_limit(120s)
  tab = open_game(:friends)
  tab.click("Pick B3")
  play(tab, "9/5")
  play(tab, "9/3")
  expected: List<Text> = ["Finish B3", "7/3 turn 6, gain 3"]
  expect reminder(tab) == expected
  tab.click("Pick K3")
  expect reminder(tab) == expected and tab.texts(css(".planner h3"))[0] == "Finish B3"
  choose_line(tab, "1/5")
  expect reminder(tab) == expected
  tab.press("escape")
  expect reminder(tab) == expected and picked(tab).is_empty()
  tab.type("Look ahead", "4")
  wait(1s)
  expect reminder(tab) == expected
}

test "a reminder has the gain that the other side's throw has left, or says that the plan is off" {
  set_time_limit(120s)
  (answer, expected): (Str, List<Text>) = each(
    ("5/4", ["Finish B3", "3/3 turn 4, gain 3"]),
    ("2/4", ["Your plan for B3 is off: 3/3 no longer takes it."]),
  )
  tab = open_with_plan()
  play(tab, answer)
  expect reminder(tab) == expected
}

test "another tab has no reminder, and the saved game is only its throws" {
  set_time_limit(120s)
  first = open_with_plan()
  play(first, "9/3")
  second = open_page()
  expect second.is_visible("Turn 3") and reminder(second).is_empty() and reminder(first) == finish_b
  expect first.stored(:local, "game") == saved_game(:friends, "7/4 9/3")
}

// Each of these ends in the very position that the reminders were for.
test "Undo, a reload or a change from another tab drops both sides' reminders" {
  set_time_limit(120s)
  tab = open_with_plan()
  tab.click("Pick K3")
  play(tab, "9/3")
  expect reminder(tab) == finish_b
  match each("undo", "reload", "another tab", "missed change") {
    "undo" => {
      tab.click("Undo")
      play(tab, "9/3")
    }
    "reload" => {
      tab.reload()
      tab.set_frame_rate(2)
    }
    "another tab" => {
      other = open_page()
      other.click("Undo")
      play(other, "9/3")
    }
    else => {
      tab.store(:local, "game", saved_game(:friends, "7/4"), is_heard: false)
      start_throw(tab, "3/3")
      play(tab, "9/3")
    }
  }

  expect tab.is_visible("Turn 3") and reminder(tab).is_empty()
  play(tab, "3/3")
  expect tab.is_visible("Turn 4") and reminder(tab).is_empty()
}

test "a throw in another tab drops the reminder that it would have made due" {
  set_time_limit(120s)
  first = open_with_plan()
  second = open_page()
  play(second, "9/3")
  for tab in [first, second] { expect tab.is_visible("Turn 3") and reminder(tab).is_empty() }
}

test "a new game has no reminder" {
  set_time_limit(120s)
  tab = open_with_plan()
  start_game(tab, "Two players")
  play(tab, "7/4")
  play(tab, "9/3")
  expect tab.is_visible("Turn 3") and reminder(tab).is_empty()
}

test "a throw of another line ends a reminder, and may start a new one" {
  set_time_limit(120s)
  tab = open_with_plan()
  play(tab, "9/3")
  tab.click("Pick H4")
  play(tab, "1/5")
  expect reminder(tab).is_empty()
  play(tab, "9/3")
  expect tab.is_visible("Turn 5") and reminder(tab) == ["Finish H4", "3/5 turn 6, gain 13"]
}

test "choosing a reminder, by mouse or keyboard, leaves the game and the pick alone" {
  set_time_limit(120s)
  tab = open_with_plan()
  play(tab, "9/3")
  saved = tab.stored(:local, "game")
  tab.click("Pick K3")
  match each("double click", "enter", "space") {
    "double click" => tab.double_click(offered_line)
    key => for pressed_key in ["tab", key] { tab.press(pressed_key) }
  }

  expect chosen_line(tab) == "3/3" and tab.attribute(offered_line, "aria-pressed") == "true"
  expect picked(tab) == ["K3"] and reminder(tab) == finish_b
  expect tab.is_visible("Turn 3") and tab.stored(:local, "game") == saved

  // The keys still work once the button that had the focus has gone.
  tab.press("t")
  wait(5s)
  tab.press("down")
  expect tab.is_visible("Turn 4") and chosen_line(tab) == "5/3"
}

test "a reminder doesn't need anything to be saved" {
  set_time_limit(120s)
  tab = open_game(:friends)
  tab.set_storage_full(true)
  tab.click("Pick B3")
  play(tab, "7/4")
  play(tab, "9/3")
  expect reminder(tab) == finish_b
}
