// Hint, and its notice that a puzzle can't be solved.
import json
import test_tabs { BrowserTab, css, wait }
import ../helpers/games { b_is_threatened, harvest_solution, record_of, saved_game }
import ../helpers/tabs {
  Screen, chosen_line, desktop, open_game, open_page, phone, play, start_game, start_throw, touch,
}
import ../rules/puzzles { Puzzle }
import ../rules/record { Record }
import ../rules/rivals { Rival }

with test_tabs

const notice = "No line can solve it from here. Undo your last throw."

// How many times the page says so, wherever that is.
fn notices(tab: BrowserTab) -> Int {
  tab.screen().split_text("No line can solve it").list().size - 1
}

test "a lost puzzle says so once, covers nothing, and after Undo its hint can be thrown at once" {
  set_time_limit(120s)
  screen = each(phone(390, 700), phone(844, 390), desktop)
  tab = open_game(:puzzle(:harvest), screen: screen)
  play(tab, "1/3")
  pond = tab.bounding_box(css("canvas"))
  for _ in 0..3 { press(tab, "Hint", screen) }
  expect notices(tab) == 1 and tab.bounding_box(css("canvas")) == pond

  place = tab.bounding_box(css("*", text: notice))
  expect place.y >= 0.0 and place.y + place.height <= F64(screen.height)
  for box in tab.bounding_boxes(css("canvas, .promise, .controls button, .tools button")) {
    expect not place.overlaps(box)
  }

  press(tab, "Undo", screen)
  expect notices(tab) == 0
  press(tab, "Hint", screen)
  expect chosen_line(tab) == "2/4"
  press(tab, "Throw", screen)
  expect tab.stored(:local, "game") == saved_game(:puzzle(:harvest), "2/4")
}

fn press(tab: BrowserTab, target: Str, screen: Screen) {
  if screen.has_touch { touch(tab, target) } else { tab.click(target) }
}

test "the notice doesn't follow you into a new game, or outlast an Undo in another tab" {
  set_time_limit(120s)
  tab = open_game(:puzzle(:harvest), "1/3")
  tab.click("Hint")
  expect notices(tab) == 1
  if each(true, false) {
    start_game(tab, "First meeting")
  } else {
    other = open_page()
    other.click("Undo")
    wait(100ms)
  }

  expect notices(tab) == 0
}

test "the notice stays while you try lines, and the puzzle's brief is back after Undo" {
  tab = open_game(:puzzle(:harvest), "1/3")
  for key in ["h", "down", "right", "escape"] { tab.press(key) }

  // An open tab keeps its game when the save can't be read.
  tab.store(:local, "game", "nonsense")
  wait(6s)
  expect tab.is_visible("Turn 2") and tab.texts(css(".prompt")) == [notice]
  tab.press("u")
  expect tab.texts(css(".prompt")) == ["Harvest: Take all six leaves with three stones."]
}

// Every way in which the game on the screen can change.
type Change =
  | undo
  | throw
  | same_puzzle
  | duel
  | reload
  | undo_elsewhere
  | undo_and_redo_elsewhere
  | missed_undo
  | storage_cleared

fn make(tab: BrowserTab, change: Change, puzzle: Puzzle, lost: Str) {
  undone = saved_game(:puzzle(puzzle))
  match change {
    :undo => tab.press("u")
    :throw => start_throw(tab, "1/3")
    :same_puzzle => start_game(tab, puzzle.title)
    :duel => start_game(tab, "Two players")
    :reload => {
      tab.reload()
      tab.set_frame_rate(2)
    }
    :undo_elsewhere => tab.store(:local, "game", undone)
    :undo_and_redo_elsewhere => for saved in [undone[..], lost] { tab.store(:local, "game", saved) }
    :missed_undo => {
      tab.store(:local, "game", undone, is_heard: false)
      start_throw(tab, "1/3")
    }
    :storage_cleared => tab.store(:local, "game", none)
  }
}

// Whether it's your throw in a puzzle that's lost. record.tests checks hints against a plain
// search.
fn is_lost(tab: BrowserTab) -> Bool {
  record = json.try_decode<Record>(tab.stored(:local, "game") else "") else return false
  record.game().thrower() is not none and record.hint() is none
}

// These are the puzzles that go on after a wrong throw.
test "any change to the game ends the notice, and Hint brings it back only if it's true" {
  set_time_limit(240s)
  puzzle = each(Puzzle.pair, Puzzle.crosswind, Puzzle.harvest)
  lost = json.encode(record_of(:puzzle(puzzle), "1/3").answered())
  tab = open_game(:friends)
  for change in Change.all {
    tab.store(:local, "game", lost)
    expect notices(tab) == 0
    tab.press("h")
    expect notices(tab) == 1

    make(tab, change, puzzle, lost)
    expect "{change.name}: {notices(tab)}" == "{change.name}: 0"

    // The pond is behind the saved game while a turn is being shown, so Hint has to wait for it.
    if change == :throw {
      tab.press("h")
      expect notices(tab) == 0
      wait(10s)
      expect notices(tab) == 0
    }

    for _ in 0..2 { tab.press("h") }
    expect notices(tab) == if is_lost(tab) { 1 } else { 0 }
    tab.store(:local, "game", saved_game(:friends))
  }
}

test "a hint chooses a line that meets the threat, and doesn't throw it" {
  tab = open_game(:friends, b_is_threatened)
  tab.click("Hint")
  expect tab.texts(css(".stopped")) == ["Stopped Gold takes B3"] and tab.is_enabled("Throw")
}

test "a hint is the Heron's line, whoever the rival is" {
  set_time_limit(120s)
  rival = Rival.all[each(0..Rival.all.size)]
  tab = open_game(:duel(rival), "7/3 9/3")
  tab.click("Hint")
  expect chosen_line(tab) == "4/4"
}

test "a hint says when a puzzle is lost, and after Undo the hints solve it" {
  set_time_limit(120s)
  tab = open_game(:puzzle(:crosswind))
  play(tab, "1/3")
  tab.click("Hint")
  expect tab.has_text(css(".prompt"), "No line can solve it") and tab.is_disabled("Throw")
  tab.click("Undo")
  for _ in 0..2 {
    tab.click("Hint")
    tab.click("Throw")
    wait(15s)
  }

  expect tab.texts(css(".prompt")) == ["Solved. You 9, Rival 0."]
}

test "the hints solve Harvest, and say when its first throw has lost it" {
  set_time_limit(120s)
  tab = open_game(:puzzle(:harvest))
  play(tab, "1/3")
  tab.click("Hint")
  expect tab.has_text(css(".prompt"), "No line can solve it") and tab.is_disabled("Throw")
  tab.click("Undo")
  for line in harvest_solution {
    tab.click("Hint")
    expect chosen_line(tab) == line
    tab.click("Throw")
    wait(10s)
  }

  expect tab.texts(css(".prompt")) == ["Solved. You 19, Rival 0."]
}
