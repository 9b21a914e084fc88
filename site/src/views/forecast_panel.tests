import test_tabs { BrowserTab, TestColor, css, role, wait }
import ../helpers/canvas { badge_of, color_near, painted_row, point_at_cell }
import ../helpers/games { b_is_threatened, b_is_won, saved_game, throws_of }
import ../helpers/tabs {
  Screen, choose_line, chosen_line, open_game, phone, play, start_throw, touch_screen,
}
import ../rules/deal
import ../rules/forecast { Swell }
import ../rules/model

with test_tabs

// The figures below were worked out by hand from the leaves' places, which helpers/games.tests
// gives.

test "the table has the net wave under every leaf, on every turn" {
  // Gold's rings are round (2, 4) and (4, 4) with radius 2, and Violet's round (9, 4) and (11, 4).
  tab = open_game(:friends, "5/3 5/3")
  expect tab.texts(css("thead tr")) == ["Turn 3 4 5 6 7 8"]
  expect tab.texts(css("tbody tr")) == [
    "A3 +1 · · · · ·",
    "B3 +1 · · −1 · ·",
    "C4 · · · −1 · ·",
    "D3 · +2 · · −1 ·",
    "E3 · +1 0 · −1 ·",
    "F3 · +1 −1 0 · ·",
    "G3 · · −2 +1 · ·",
    "H4 −1 · +1 · · ·",
    "J3 −1 −1 +1 · · ·",
    "K3 −1 −1 · · · ·",
  ]
  expect tab.texts(css(".meetings li")) == ["No meeting is strong enough to lift a leaf."]
}

// The table's rows, with [] round an outlined figure, ! after one that lifts its leaf, and ~ after
// one that's dimmed because the leaf will have gone.
fn marked_table(tab: BrowserTab) -> List<Text> {
  var marked = List<Text>()
  for row, text in tab.texts(css("tbody tr")) {
    var cells = text.split(' ').list().map(cell => "{cell}")
    for column in 1..cells.size {
      figure = css("tbody tr:nth-child({row + 1}) > :nth-child({column + 1}) .wave")
      classes = tab.attribute(figure, "class") else panic("every figure has a class")
      if classes.contains("lifts") { cells[column] += "!" }
      if classes.contains("too-late") { cells[column] += "~" }
      if classes.contains("changed") { cells[column] = "[{cells[column]}]" }
      expect classes.contains("gold") == cells[column].contains("+")
      expect classes.contains("violet") == cells[column].contains("−")
    }

    marked.push(cells.join(" "))
  }

  marked
}

// The tables for turn 8 come from a separate calculation by the README's rules, and weren't copied
// from the page.
test "a leaf that's been won has no row, and each of the others keeps its own figures" {
  tab = open_game(:friends, b_is_won)
  expect tab.texts(css("thead tr")) == ["Turn 8 9 10 11 12 13"]
  expect marked_table(tab) == [
    "A3 +1 +1 +1 · +1 ·",
    "C4 0 −2 +1 · · ·",
    "D3 −1 −1 0 · +1 ·",
    "E3 −2 0 +2 −1 +1 ·",
    "F3 · +1 −1 +1 · ·",
    "G3 · · +2 −1 +2 ·",
    "H4 +4! −1~ +3~ +1~ ·~ ·~",
    "J3 +2 +1 +1 +1 · ·",
    "K3 +1 −2 +3! ·~ ·~ ·~",
  ]
  expect tab.texts(css(".meetings li")) == ["Turn 8 Gold takes H4", "Turn 10 Gold takes K3"]
}

test "with a line chosen, the table outlines just what it changes, and the throw makes it so" {
  tab = open_game(:friends, b_is_won)
  choose_line(tab, "6/5")
  expect tab.texts(css("thead tr")) == ["Turn 8 9 10 11 12 13"]
  expect marked_table(tab) == [
    "A3 [0] [0] [0] · +1 ·",
    "C4 [−1] [−3] +1 [−1] [−1] ·",
    "D3 −1 −1 [−1] [−1] [0] [−1]",
    "E3 −2 [−1] +2 [−3!] +1~ [−1~]",
    "F3 · +1 −1 [−1] · [−1]",
    "G3 · · +2 −1 [+1] [−1]",
    "H4 [+3] −1 +3 [0] · ·",
    "J3 [+1] +1 +1 [0] · ·",
    "K3 +1 −2 +3! [−1~] ·~ ·~",
  ]
  expect tab.texts(css(".meetings li"))
    == ["Turn 10 Gold takes K3", "Turn 11 Violet takes E3", "Stopped Gold takes H4"]

  // The prompt is about the stones that have really been thrown.
  expect tab.texts(css(".prompt"))
    == ["Violet's turn. Gold will take H4 and K3 unless you cancel the wave."]

  tab.click("Throw")
  wait(5s)
  expect tab.texts(css("thead tr")) == ["Turn 9 10 11 12 13 14"]
  expect marked_table(tab) == [
    "A3 0 0 · +1 · ·",
    "C4 −3 +1 −1 −1 · ·",
    "D3 −1 −1 −1 0 −1 ·",
    "E3 −1 +2 −3! +1~ −1~ ·~",
    "F3 +1 −1 −1 · −1 ·",
    "G3 · +2 −1 +1 −1 ·",
    "H4 −1 +3 0 · · ·",
    "J3 +1 +1 0 · · ·",
    "K3 −2 +3! −1~ ·~ ·~ ·~",
  ]
  expect tab.texts(css(".meetings li")) == ["Turn 10 Gold takes K3", "Turn 11 Violet takes E3"]
  expect tab.texts(css(".points")) == ["3", "0"]
}

test "a line under the mouse shows what it would cancel, until the mouse leaves" {
  tab = open_game(:friends, b_is_threatened)
  expect tab.texts(css(".meetings li")) == ["Turn 4 Gold takes B3"]
  expect tab.texts(css(".lifts")) == ["+3"]

  // This stone sinks at (5, 2), beside B.
  point_at_cell(tab, 5, 2)
  expect tab.is_visible("with this throw") and tab.count(css(".changed")) > 0
  expect tab.texts(css(".spoiled")) == ["Stopped Gold takes B3"]

  tab.hover(css("h1"))
  expect tab.is_visible("if nobody throws again") and tab.count(css(".changed")) == 0
  expect tab.texts(css(".meetings li")) == ["Turn 4 Gold takes B3"]
}

test "a leaf with a meeting has a halo in its winner's color" {
  tab = open_game(:friends, b_is_threatened)
  wait(500ms)
  expect color_near(tab, 4, 2, down: 36.0) is TestColor { r: 255, g: 201, b: 92, .. }
  expect color_near(tab, 11, 2, down: 36.0).r < 100
}

test "looking ahead paints the rings where they will be, and a throw goes back to the present" {
  set_time_limit(120s)
  tab = open_game(:friends, "1/3")
  tab.type("Look ahead", "2")
  wait(1s)
  expect painted_row(tab, 0) == ".g...g.g.L...."
  expect tab.is_visible("The pond as it will be after turn 3.") and tab.is_visible("Turn 2")

  tab.hover(css("tbody tr:first-child > :last-child .wave"))
  wait(1s)
  expect painted_row(tab, 0) == ".........L...."

  play(tab, "1/3")
  expect tab.value("Look ahead") == "0" and painted_row(tab, 0) == "g.g.g.g.vLv.v."
}

test "a leaf has a badge, in its wave's color, only while a turn plays or you look ahead" {
  set_time_limit(120s)

  // One of Violet's rings is passing under J now, another will on turn 4, and one of Gold's on
  // turn 5.
  tab = open_game(:friends, b_is_threatened)
  wait(500ms)
  expect badge_of(tab, 9, 6) == "."

  for (ahead, badge) in [("1", "v"), ("2", "g"), ("0", ".")] {
    tab.type("Look ahead", ahead)
    wait(1s)
    expect badge_of(tab, 9, 6) == badge
  }

  tab.hover(figure(9, 2))
  wait(1s)
  expect badge_of(tab, 9, 6) == "g"

  start_throw(tab, "1/5")
  wait(1s)
  expect badge_of(tab, 9, 6) == "v"
  wait(5s)
  expect badge_of(tab, 9, 6) == "."
}

test "pointing at a figure lights the rings that make it, and dims the rest" {
  tab = open_game(:friends, b_is_threatened)
  tab.hover(css(".lifts"))
  wait(1s)
  expect tab.is_visible("3 gold rings and 0 violet")

  // The ring round (4, 0) passes through both B and (6, 0). The one through (11, 5) misses B.
  expect color_near(tab, 6, 0).r > 150 and color_near(tab, 11, 5).r < 100
}

test "a stone is in the forecast from the moment that it's thrown" {
  tab = open_game(:friends, b_is_threatened)
  expect tab.texts(css(".meetings li")).has("Turn 4 Gold takes B3")
  start_throw(tab, "3/4")
  expect tab.is_visible("Turn 4") and not tab.texts(css(".meetings li")).has("Turn 4 Gold takes B3")
}

test "the pond comes back to the present when the figure under the mouse loses its row" {
  // Gold takes K, whose row is the last, on this turn.
  tab = open_game(:friends, "{b_is_won} 6/5 1/3")
  start_throw(tab, "9/3")
  tab.hover(css("tbody tr:last-child > :last-child .wave"))
  wait(5s)
  tab.hover(css("h1"))
  wait(1s)

  // E is afloat, though it's due to be taken.
  expect painted_row(tab, 7)[6] == 'L'
}

// The pond has a pale frame while it shows a turn that hasn't happened.
fn shows_future(tab: BrowserTab) -> Bool {
  wait(1500ms)
  tab.color_at(css("canvas"), 200.0, 1.0).r > 150
}

test "however the game moves on under a figure, the slider has the pond once the mouse has gone" {
  set_time_limit(120s)

  // The hint's line takes the puzzle's only leaf, which empties the table.
  tab = open_game(:puzzle(:meet))
  tab.click("Hint")
  tab.click("Throw")
  tab.hover(css("tbody tr > :last-child .wave"))
  match each("leaf taken", "undone", "another tab") {
    "leaf taken" => wait(8s)
    "undone" => tab.press("u")
    else => tab.store(:local, "game", saved_game(:friends, b_is_threatened))
  }

  tab.hover(css("h1"))
  expect not shows_future(tab)
  if tab.is_enabled("Look ahead") {
    tab.type("Look ahead", "1")
    expect shows_future(tab)
  }
}

test "the keyboard can find out which rings make a figure" {
  tab = open_game(:friends, b_is_won)
  tab.focus("Look ahead")
  tab.press("shift+tab")
  wait(1s)

  // On turn 8, A has Gold's rings round (2, 0) and (4, 0), and Violet's round (5, 6).
  expect tab.texts(role(:tooltip)) == ["2 gold rings and 1 violet"] and shows_future(tab)
}

test "the arrows reach every figure, and leave the line alone" {
  set_time_limit(120s)
  tab = open_game(:friends, b_is_won)
  tab.click("Square 6")
  tab.focus("Look ahead")
  tab.press("shift+tab")
  for row in 1..=9 {
    for step in 0..6 {
      (column, onward) = if row % 2 == 1 { (2 + step, "right") } else { (7 - step, "left") }
      expect tab.is_focused(css("tbody tr:nth-child({row}) > :nth-child({column}) .wave"))
      tab.press(onward)
    }

    tab.press("down")
  }

  // The whole table is one stop for Tab.
  tab.press("tab")
  expect tab.is_focused("Look ahead") and not shows_future(tab)
  expect chosen_line(tab) == "6/4"
}

test "a click on a figure leaves the arrows to aim, and the pond in the present" {
  tab = open_game(:friends, b_is_threatened)
  tab.click(css(".lifts"))
  tab.hover(css("h1"))
  tab.press("down")
  expect chosen_line(tab) == "5/4" and not shows_future(tab)
}

// The figure in a leaf's row, for a turn that's this far ahead.
fn figure(row: Int, ahead: Int) -> Text {
  css("tbody tr:nth-child({row}) > :nth-child({ahead + 1}) .wave")
}

// Every count of rings that the page shows.
fn counts(tab: BrowserTab) -> List<Text> { tab.texts(role(:tooltip)) }

test "a tap shows a figure's rings until another figure is tapped, or the same one again" {
  set_time_limit(120s)
  tab = open_game(:friends, b_is_threatened, screen: touch_screen)
  tab.tap(figure(2, 1))
  wait(2s)
  expect counts(tab) == ["3 gold rings and 0 violet"] and shows_future(tab)

  // On turn 4, B's three rings pass through (6, 0), (6, 6) and (8, 6). The one at (11, 5) misses B.
  for (column, row) in [(6, 0), (6, 6), (8, 6)] { expect color_near(tab, column, row).r > 120 }

  expect color_near(tab, 11, 5).r < 100

  tab.tap(figure(5, 1))
  wait(2s)
  expect counts(tab) == ["1 gold ring and 1 violet"] and shows_future(tab)
  expect color_near(tab, 6, 0).r < 100

  tab.tap(figure(5, 1))
  expect counts(tab).is_empty() and not shows_future(tab)
  expect chosen_line(tab) == "4" and tab.is_disabled("Throw")
}

test "on a phone, a tapped figure's rings stay while the page is scrolled, and go with Undo" {
  set_time_limit(120s)
  tab = open_game(:friends, b_is_threatened, screen: phone(390, 760))
  tab.finger_down(css("canvas"), 10.0, 400.0)
  tab.finger_move(css("canvas"), 10.0, 100.0)
  tab.finger_up()
  tab.tap(figure(2, 1))

  // Swipes that start on the same figure, on another and on the pond bring the page to its top.
  for (target, from, to) in [
    (figure(2, 1), 10.0, 60.0), (figure(1, 4), 10.0, 60.0), (css("canvas"), 200.0, 600.0),
  ] {
    top = tab.bounding_box(css("h1")).y
    tab.finger_down(target, 10.0, from)
    tab.finger_move(target, 10.0, to)
    tab.finger_up()
    expect tab.bounding_box(css("h1")).y > top
  }

  expect tab.bounding_box(css("h1")).y >= 0.0
  expect counts(tab) == ["3 gold rings and 0 violet"] and shows_future(tab)

  // The count is still on the screen, and hides none of the pond.
  count = tab.bounding_box(role(:tooltip))
  expect 0.0 <= count.y and count.y + count.height <= tab.bounding_box(css("canvas")).y

  tab.tap("Undo")
  expect tab.is_visible("Turn 3") and counts(tab).is_empty() and not shows_future(tab)
}

test "a swipe that starts on a figure only scrolls" {
  set_time_limit(120s)
  tab = open_game(:friends, b_is_threatened, screen: phone(390, 760))
  tab.finger_down(figure(2, 1), 10.0, 10.0)
  expect not shows_future(tab)
  (across, down) = each((0.0, -100.0), (150.0, 0.0))
  tab.finger_move(figure(2, 1), 10.0 + across, 10.0 + down)
  tab.finger_up()
  expect not shows_future(tab) and counts(tab).is_empty() and tab.is_disabled("Throw")
}

test "a tap on any figure gives its own count, even from behind the last one's, and keeps the line" {
  set_time_limit(120s)
  tab = open_game(:friends, b_is_threatened, screen: touch_screen)
  tab.tap("Square 3")
  before = (tab.stored(:local, "game"), chosen_line(tab))
  thrown = throws_of("{b_is_threatened} 3/4")
  leaves = deal.duel(1).pond.leaves
  ahead = each(1..=6)
  for i, leaf in reverse leaves {
    tab.finger_down(figure(i + 1, ahead), 20.0, 12.0)
    tab.finger_up()
    (gold, violet) = model.rings_under(thrown, leaf.cell, 3 + ahead)
    expect counts(tab) == [words.swell(Swell { gold, violet })]

    // It's just above its figure, and so over the next one.
    if i > 0 {
      expect tab.bounding_box(role(:tooltip)).overlaps(tab.bounding_box(figure(i, ahead)))
    }
  }

  expect (tab.stored(:local, "game"), chosen_line(tab)) == before
}

test "a tap anywhere else ends the look, and does just what it would have done without it" {
  set_time_limit(120s)

  // Throw is disabled, and none stands for the empty foot of the window.
  target: Str? = each(
    css("h1"),
    css("canvas"),
    css("tbody tr:last-child .leaf"),
    "Square 2",
    "Throw",
    "Hint",
    "How to play",
    "Look ahead",
    none,
  )
  tab = open_game(:friends, b_is_threatened, screen: Screen {
    ..touch_screen,
    width: 390,
    height: 1700,
  })

  var outcomes = List<(Text, Bool)>()
  for is_looking in [false, true] {
    tab.reload()
    if is_looking { tab.tap(figure(2, 1)) }
    expect counts(tab).size == Int(is_looking)
    if target is some(element) {
      box = tab.bounding_box(element)
      tab.finger_down(css("html"), box.x + box.width / 2.0, box.y + box.height / 2.0)
    } else {
      tab.finger_down(css("html"), 5.0, 1690.0)
    }

    tab.finger_up()
    expect counts(tab).is_empty()
    outcomes.push(("{tab.screen()} {chosen_line(tab)}", shows_future(tab)))
  }

  expect outcomes[1] == outcomes[0]
}

test "the slider has the pond again when the look ends, or when it's moved" {
  set_time_limit(120s)
  tab = open_game(:friends, "1/3", screen: touch_screen)
  is_moved_first = each(true, false)
  if is_moved_first { tab.type("Look ahead", "2") }
  tab.tap(figure(1, 6))
  wait(1s)
  expect painted_row(tab, 0) == ".........L...."
  if is_moved_first { tab.tap(figure(1, 6)) } else { tab.type("Look ahead", "2") }
  wait(1s)
  expect painted_row(tab, 0) == ".g...g.g.L...." and counts(tab).is_empty()
}

test "a tapped figure's rings go whenever the game changes" {
  set_time_limit(120s)
  change = each("thrown", "undone", "another tab", "played out")
  tab = open_game(:friends, b_is_threatened, screen: touch_screen)
  tab.tap("Square 9")
  if change == "played out" { tab.tap("Throw") }
  tab.tap(figure(1, 5))
  expect counts(tab).size == 1
  match change {
    "thrown" => tab.press("t")
    "undone" => tab.press("u")
    "another tab" => tab.store(:local, "game", saved_game(:duel(:frog)))
    else => wait(5s)
  }

  expect counts(tab).is_empty()
  wait(5s)
  expect not shows_future(tab)
}

test "the mouse and the keyboard have the pond while they're on a figure, even after a tap" {
  set_time_limit(120s)
  tab = open_game(:friends, b_is_threatened)
  tab.tap(figure(2, 1))
  if each(true, false) { tab.hover(figure(5, 1)) } else { tab.focus(figure(5, 1)) }
  wait(2s)
  expect counts(tab) == ["1 gold ring and 1 violet"] and color_near(tab, 6, 0).r < 100

  tab.tap(figure(2, 1))
  wait(2s)
  expect counts(tab) == ["3 gold rings and 0 violet"] and color_near(tab, 6, 0).r > 120

  tab.click(css("h1"))
  expect counts(tab).is_empty() and not shows_future(tab)
}
