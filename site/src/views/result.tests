// The end of a game, and its card.
import test_tabs { BrowserTab, css, wait }
import ../helpers/games { harvest_solution, quiet_game, saved_game }
import ../helpers/tabs { open_game, play, start_throw }
import ../rules/puzzles { Puzzle }
import ../rules/stones { Side }

with test_tabs

test "the last stone ends the game, and Play again deals another" {
  tab = open_game(:friends, quiet_game(19))
  expect not tab.is_visible("Play again")
  play(tab, "9/3")
  expect tab.texts(css(".prompt")) == ["Gold wins. Gold 3, Violet 0."]
  expect tab.is_disabled("Square 1") and tab.count(css(".history li")) == 20
  expect tab.texts(css(".history li"))[16]
    == "4 Violet throws from square 9, stride 3. Gold takes B3."
  tab.click("Play again")
  expect tab.is_visible("Turn 1") and tab.count(css("tbody tr")) == 10
  expect tab.texts(css(".score h2")) == ["Gold", "Violet"]
}

test "a meeting three turns after the last stone levels the game, which is a draw" {
  tab = open_game(:friends, "{quiet_game(16)} 4/3 5/5 6/4")
  start_throw(tab, "6/4")
  wait(2s)
  expect tab.texts(css(".prompt")) == ["The stones are gone, and the rings roll on…"]
  expect tab.texts(css(".points")) == ["3", "0"] and tab.count(css(".result")) == 0
  wait(5s)
  expect tab.texts(css(".result :is(h2, p)")) == ["A draw", "Gold 3, Violet 3."]
  expect tab.texts(css(".prompt")) == ["A draw. Gold 3, Violet 3."] and tab.is_visible("The end")
  expect tab.texts(css(".history li"))[0] == "23 The rings roll on. Violet takes F3."
}

test "Violet wins with one red leaf against one green" {
  tab = open_game(:friends, "{quiet_game(16)} 2/3 1/5 1/3")
  play(tab, "6/5")
  expect tab.texts(css(".result.violet :is(h2, p)")) == ["Violet wins", "Gold 3, Violet 4."]
  expect tab.texts(css(".points")) == ["3", "4"] and tab.texts(css(".violet .won .leaf")) == ["C4"]
  expect tab.stored(:local, "wins") is none
}

test "being ahead doesn't win a puzzle, if a leaf is missing or the rival has one" {
  (line, score) = each(("1/4", "You 3, Rival 0."), ("2/4", "You 6, Rival 3."))
  tab = open_game(:puzzle(:tables))
  play(tab, line)
  expect tab.texts(css(".prompt")) == ["Not quite. {score}"]
  expect tab.is_visible("Try again") and tab.stored(:local, "wins") is none
}

// The sides whose colors the card wears.
fn colors(tab: BrowserTab) -> List<Text> {
  Side.all.filter(side => tab.count(css(".result.{side.name}")) > 0).map(side => "{side.name}")
}

test "a draw's card is in neither side's color" {
  tab = open_game(:friends, "{quiet_game(16)} 4/3 5/5 6/4 6/4")
  expect tab.texts(css(".result :is(h2, p)")) == ["A draw", "Gold 3, Violet 3."]
  expect colors(tab).is_empty()
}

test "a puzzle's card is in Gold's color if it's solved, and otherwise in neither, whoever leads" {
  set_time_limit(120s)
  (puzzle, line, verdict, score) = each(
    (Puzzle.tables, "1/4", "Not quite", "You 3, Rival 0."),
    (Puzzle.meet, "1/3", "Not quite", "You 0, Rival 0."),
    (Puzzle.cancel, "1/3", "Not quite", "You 0, Rival 6."),
    (Puzzle.cancel, "5/4", "Solved", "You 0, Rival 0."),
  )
  tab = open_game(:puzzle(puzzle))
  play(tab, line)
  expect tab.texts(css(".result :is(h2, p)")) == [verdict, score]
  expect if verdict == "Solved" { colors(tab) == ["gold"] } else { colors(tab).is_empty() }
}

test "the Heron wins a duel against ten throws of 5/4, and Play again starts another with it" {
  set_time_limit(240s)
  tab = open_game(:duel(:heron))
  for _ in 0..10 { play(tab, "5/4") }
  wait(10s)
  answers = ["4/5", "3/4", "6/5", "6/4", "7/4", "3/5", "5/5", "1/5", "3/4", "7/5"]
  thrown = answers.map(answer => "5/4 {answer}").join(" ")
  expect tab.stored(:local, "game") == saved_game(:duel(:heron), thrown)
  expect tab.texts(css(".history li"))[0].starts_with("23 ")
  expect tab.texts(css(".prompt")) == ["Heron wins. You 0, Heron 22."]

  tab.click("Play again")
  expect tab.is_visible("Turn 1") and tab.texts(css(".score h2")) == ["You", "Heron"]
}

test "the last puzzle's card leads to a duel with the Heron, where a winner is offered no lesson" {
  set_time_limit(120s)
  tab = open_game(:puzzle(:harvest))
  for line in harvest_solution { play(tab, line) }
  expect tab.texts(css(".result .primary")) == ["Duel the Heron"]
  tab.click("Duel the Heron")
  expect tab.is_visible("Turn 1") and tab.texts(css(".score h2")) == ["You", "Heron"]
  expect tab.is_visible("Make your rings meet") and not tab.is_visible("Learn with a puzzle")
}
