import test_tabs { BrowserTab, css, role, wait }
import ../helpers/games { b_is_threatened, quiet_game }
import ../helpers/tabs { chosen_line, open_game, play, start_game, start_throw }
import ../rules/puzzles { Puzzle }
import ../rules/stones { Side }

with test_tabs

test "the last stone ends the game, and Play again deals another" {
  tab = open_game(:friends, quiet_game(19))
  expect not tab.is_visible("Play again")
  play(tab, "9/3")
  expect tab.texts(css(".prompt")) == ["Gold wins. Gold 3, Violet 0."]
  expect tab.is_disabled("Square 1") and tab.count(css(".history li")) == 20
  expect tab.texts(css(".history li"))[16]
    == "4 Violet throws from square 9, stride 3. Gold takes B3."
  tab.click("Play again")
  expect tab.is_visible("Turn 1") and tab.count(css("tbody tr")) == 10
  expect tab.texts(css(".score h2")) == ["Gold", "Violet"]
}

test "a meeting three turns after the last stone levels the game, which is a draw" {
  tab = open_game(:friends, "{quiet_game(16)} 4/3 5/5 6/4")
  start_throw(tab, "6/4")
  wait(2s)
  expect tab.texts(css(".prompt")) == ["The stones are gone, and the rings roll on…"]
  expect tab.texts(css(".points")) == ["3", "0"] and tab.count(css(".result")) == 0
  wait(5s)
  expect tab.texts(css(".result :is(h2, p)")) == ["A draw", "Gold 3, Violet 3."]
  expect tab.texts(css(".prompt")) == ["A draw. Gold 3, Violet 3."] and tab.is_visible("The end")
  expect tab.texts(css(".history li"))[0] == "23 The rings roll on. Violet takes F3."
}

test "Violet wins with one red leaf against one green" {
  tab = open_game(:friends, "{quiet_game(16)} 2/3 1/5 1/3")
  play(tab, "6/5")
  expect tab.texts(css(".result.violet :is(h2, p)")) == ["Violet wins", "Gold 3, Violet 4."]
  expect tab.texts(css(".points")) == ["3", "4"] and tab.texts(css(".violet .won .leaf")) == ["C4"]
  expect tab.stored(:local, "wins") is none
}

test "a duel is lost, drawn or won by its last stone, and only a win marks the rival as beaten" {
  set_time_limit(120s)

  // Each score has the most that any of the Otter's last lines can get.
  (line, verdict, score) = each(
    ("1/3", "Otter wins", "You 3, Otter 6."),
    ("4/4", "A draw", "You 3, Otter 3."),
    ("2/4", "You win", "You 6, Otter 3."),
  )
  tab = open_game(:duel(:otter), quiet_game(18))
  play(tab, line)
  wait(5s)
  expect tab.texts(css(".result :is(h2, p)")) == [verdict, score]
  tab.reload()
  expect tab.texts(css(".prompt")) == ["{verdict}. {score}"]
  tab.click("Other games")
  beaten = tab.texts(css(".choice:has(.badge) strong"))
  expect if verdict == "You win" { beaten == ["Otter Won"] } else { beaten.is_empty() }
}

test "a new game that's begun while a stone is in the air has nothing of the old one" {
  tab = open_game(:friends, quiet_game(19))
  start_throw(tab, "9/3")
  start_game(tab, "Heron")
  wait(5s)
  expect tab.is_visible("Turn 1") and tab.texts(css(".points")) == ["0", "0"]
  expect tab.texts(css(".score h2")) == ["You", "Heron"] and tab.is_disabled("Throw")
}

test "closing the menu keeps the game, and the player is warned of a meeting" {
  tab = open_game(:friends, b_is_threatened)
  tab.click("New game")
  expect tab.has_text(role(:dialog), "This will replace the game")
  tab.click("Cancel")
  expect tab.texts(css(".prompt"))
    == ["Violet's turn. Gold will take B3 unless you cancel the wave."]
}

test "a puzzle is failed, tried again and solved, and only then marked as won" {
  set_time_limit(120s)
  tab = open_game(:friends)
  tab.click("Learn with a puzzle")
  wait(5s)
  expect tab.is_disabled("Undo") and tab.has_text(css(".prompt"), "First meeting")
  play(tab, "1/3")
  expect tab.is_visible("Not quite") and tab.stored(:local, "wins") is none
  tab.click("Try again")
  wait(5s)
  play(tab, "3/5")
  expect tab.is_visible("Solved")
  tab.click("Next puzzle")
  tab.reload()
  expect tab.has_text(css(".prompt"), "Calm the water")
  tab.click("New game")
  expect tab.texts(css(".choice:has(.badge) strong")) == ["First meeting Won"]
}

test "a hint says when a puzzle is lost, and after Undo the hints solve it" {
  set_time_limit(120s)
  tab = open_game(:puzzle(:crosswind))
  play(tab, "1/3")
  tab.click("Hint")
  expect tab.has_text(css(".prompt"), "No line can solve it") and tab.is_disabled("Throw")
  tab.click("Undo")
  for _ in 0..2 {
    tab.click("Hint")
    tab.click("Throw")
    wait(15s)
  }

  expect tab.texts(css(".prompt")) == ["Solved. You 9, Rival 0."]
}

test "Crosswind's rival throws as its brief says" {
  set_time_limit(120s)
  tab = open_game(:puzzle(:crosswind))
  expect tab.has_text(
    css(".prompt"),
    "square 8 with stride 3, and then from square 9 with stride 5.",
  )
  play(tab, "8/4")
  play(tab, "3/5")
  wait(5s)
  turns = tab.texts(css(".history li")).reversed()
  expect turns[1].starts_with("2 Rival throws from square 8, stride 3.")
  expect turns[3].starts_with("4 Rival throws from square 9, stride 5.")
  expect tab.texts(css(".prompt")) == ["Solved. You 9, Rival 0."]
}

test "the hints solve Harvest, and say when its first throw has lost it" {
  set_time_limit(120s)
  tab = open_game(:puzzle(:harvest))
  play(tab, "1/3")
  tab.click("Hint")
  expect tab.has_text(css(".prompt"), "No line can solve it") and tab.is_disabled("Throw")
  tab.click("Undo")
  for line in ["2/4", "6/3", "7/4"] {
    tab.click("Hint")
    expect chosen_line(tab) == line
    tab.click("Throw")
    wait(10s)
  }

  expect tab.texts(css(".prompt")) == ["Solved. You 19, Rival 0."]
}

test "being ahead doesn't win a puzzle, if a leaf is missing or the rival has one" {
  (line, score) = each(("1/4", "You 3, Rival 0."), ("2/4", "You 6, Rival 3."))
  tab = open_game(:puzzle(:tables))
  play(tab, line)
  expect tab.texts(css(".prompt")) == ["Not quite. {score}"]
  expect tab.is_visible("Try again") and tab.stored(:local, "wins") is none
}

// The sides whose colors the card wears.
fn colors(tab: BrowserTab) -> List<Text> {
  Side.all.filter(side => tab.count(css(".result.{side.name}")) > 0).map(side => "{side.name}")
}

test "a draw's card is in neither side's color" {
  tab = open_game(:friends, "{quiet_game(16)} 4/3 5/5 6/4 6/4")
  expect tab.texts(css(".result :is(h2, p)")) == ["A draw", "Gold 3, Violet 3."]
  expect colors(tab).is_empty()
}

test "a puzzle's card is in Gold's color if it's solved, and otherwise in neither, whoever leads" {
  set_time_limit(120s)
  (puzzle, line, verdict, score) = each(
    (Puzzle.tables, "1/4", "Not quite", "You 3, Rival 0."),
    (Puzzle.meet, "1/3", "Not quite", "You 0, Rival 0."),
    (Puzzle.cancel, "1/3", "Not quite", "You 0, Rival 6."),
    (Puzzle.cancel, "5/4", "Solved", "You 0, Rival 0."),
  )
  tab = open_game(:puzzle(puzzle))
  play(tab, line)
  expect tab.texts(css(".result :is(h2, p)")) == [verdict, score]
  expect if verdict == "Solved" { colors(tab) == ["gold"] } else { colors(tab).is_empty() }
}
