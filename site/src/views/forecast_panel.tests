// The forecast's table and its list of meetings.
import test_tabs { BrowserTab, css, wait }
import ../helpers/canvas { point_at_cell, shows_future }
import ../helpers/figures { figure }
import ../helpers/games { b_is_threatened, b_is_won }
import ../helpers/tabs { choose_line, chosen_line, open_game, start_throw }

with test_tabs

// The figures below were worked out by hand from the leaves' places, which helpers/games.tests
// gives.

test "the table has the net wave under every leaf, on every turn" {
  // Gold's rings are round (2, 4) and (4, 4) with radius 2, and Violet's round (9, 4) and (11, 4).
  tab = open_game(:friends, "5/3 5/3")
  expect tab.texts(css("thead tr")) == ["Turn 3 4 5 6 7 8"]
  expect tab.texts(css("tbody tr")) == [
    "A3 +1 · · · · ·",
    "B3 +1 · · −1 · ·",
    "C4 · · · −1 · ·",
    "D3 · +2 · · −1 ·",
    "E3 · +1 0 · −1 ·",
    "F3 · +1 −1 0 · ·",
    "G3 · · −2 +1 · ·",
    "H4 −1 · +1 · · ·",
    "J3 −1 −1 +1 · · ·",
    "K3 −1 −1 · · · ·",
  ]
  expect tab.texts(css(".meetings li")) == ["No meeting is strong enough to lift a leaf."]
}

// The table's rows, with [] round an outlined figure, ! after one that lifts its leaf, and ~ after
// one that's dimmed because the leaf will have gone.
fn marked_table(tab: BrowserTab) -> List<Text> {
  var marked = List<Text>()
  for row, text in tab.texts(css("tbody tr")) {
    var cells = text.split(' ').list().map(cell => "{cell}")
    for column in 1..cells.size {
      classes =
        tab.attribute(figure(row + 1, column), "class") else panic("every figure has a class")
      if classes.contains("lifts") { cells[column] += "!" }
      if classes.contains("too-late") { cells[column] += "~" }
      if classes.contains("changed") { cells[column] = "[{cells[column]}]" }
      expect classes.contains("gold") == cells[column].contains("+")
      expect classes.contains("violet") == cells[column].contains("−")
    }

    marked.push(cells.join(" "))
  }

  marked
}

// The tables for turn 8 come from a separate calculation by the README's rules, and weren't copied
// from the page.
test "a leaf that's been won has no row, and each of the others keeps its own figures" {
  tab = open_game(:friends, b_is_won)
  expect tab.texts(css("thead tr")) == ["Turn 8 9 10 11 12 13"]
  expect marked_table(tab) == [
    "A3 +1 +1 +1 · +1 ·",
    "C4 0 −2 +1 · · ·",
    "D3 −1 −1 0 · +1 ·",
    "E3 −2 0 +2 −1 +1 ·",
    "F3 · +1 −1 +1 · ·",
    "G3 · · +2 −1 +2 ·",
    "H4 +4! −1~ +3~ +1~ ·~ ·~",
    "J3 +2 +1 +1 +1 · ·",
    "K3 +1 −2 +3! ·~ ·~ ·~",
  ]
  expect tab.texts(css(".meetings li")) == ["Turn 8 Gold takes H4", "Turn 10 Gold takes K3"]
}

test "with a line chosen, the table outlines just what it changes, and the throw makes it so" {
  tab = open_game(:friends, b_is_won)
  choose_line(tab, "6/5")
  expect tab.texts(css("thead tr")) == ["Turn 8 9 10 11 12 13"]
  expect marked_table(tab) == [
    "A3 [0] [0] [0] · +1 ·",
    "C4 [−1] [−3] +1 [−1] [−1] ·",
    "D3 −1 −1 [−1] [−1] [0] [−1]",
    "E3 −2 [−1] +2 [−3!] +1~ [−1~]",
    "F3 · +1 −1 [−1] · [−1]",
    "G3 · · +2 −1 [+1] [−1]",
    "H4 [+3] −1 +3 [0] · ·",
    "J3 [+1] +1 +1 [0] · ·",
    "K3 +1 −2 +3! [−1~] ·~ ·~",
  ]
  expect tab.texts(css(".meetings li"))
    == ["Turn 10 Gold takes K3", "Turn 11 Violet takes E3", "Stopped Gold takes H4"]

  // The prompt is about the stones that have really been thrown.
  expect tab.texts(css(".prompt"))
    == ["Violet's turn. Gold will take H4 and K3 unless you cancel the wave."]

  tab.click("Throw")
  wait(5s)
  expect tab.texts(css("thead tr")) == ["Turn 9 10 11 12 13 14"]
  expect marked_table(tab) == [
    "A3 0 0 · +1 · ·",
    "C4 −3 +1 −1 −1 · ·",
    "D3 −1 −1 −1 0 −1 ·",
    "E3 −1 +2 −3! +1~ −1~ ·~",
    "F3 +1 −1 −1 · −1 ·",
    "G3 · +2 −1 +1 −1 ·",
    "H4 −1 +3 0 · · ·",
    "J3 +1 +1 0 · · ·",
    "K3 −2 +3! −1~ ·~ ·~ ·~",
  ]
  expect tab.texts(css(".meetings li")) == ["Turn 10 Gold takes K3", "Turn 11 Violet takes E3"]
  expect tab.texts(css(".points")) == ["3", "0"]
}

test "a line under the mouse shows what it would cancel, until the mouse leaves" {
  tab = open_game(:friends, b_is_threatened)
  expect tab.texts(css(".meetings li")) == ["Turn 4 Gold takes B3"]
  expect tab.texts(css(".lifts")) == ["+3"]

  // This stone sinks at (5, 2), beside B.
  point_at_cell(tab, 5, 2)
  expect tab.is_visible("with this throw") and tab.count(css(".changed")) > 0
  expect tab.texts(css(".stopped")) == ["Stopped Gold takes B3"]

  tab.hover(css("h1"))
  expect tab.is_visible("if nobody throws again") and tab.count(css(".changed")) == 0
  expect tab.texts(css(".meetings li")) == ["Turn 4 Gold takes B3"]
}

test "a stone is in the forecast from the moment that it's thrown" {
  tab = open_game(:friends, b_is_threatened)
  expect tab.texts(css(".meetings li")).has("Turn 4 Gold takes B3")
  start_throw(tab, "3/4")
  expect tab.is_visible("Turn 4") and not tab.texts(css(".meetings li")).has("Turn 4 Gold takes B3")
}

test "the arrows reach every figure, and leave the line alone" {
  set_time_limit(120s)
  tab = open_game(:friends, b_is_won)
  tab.click("Square 6")
  tab.focus("Look ahead")
  tab.press("shift+tab")
  for row in 1..=9 {
    for step in 0..6 {
      (ahead, onward) = if row % 2 == 1 { (1 + step, "right") } else { (6 - step, "left") }
      expect tab.is_focused(figure(row, ahead))
      tab.press(onward)
    }

    tab.press("down")
  }

  // The whole table is one stop for Tab.
  tab.press("tab")
  expect tab.is_focused("Look ahead") and not shows_future(tab)
  expect chosen_line(tab) == "6/4"
}
