import test_tabs { BrowserTab, css, open_blank_tab, wait }
import ./helpers/canvas { click_cell, painted_row, point_at_cell }
import ./helpers/games { b_is_threatened, saved_game }
import ./helpers/tabs { Screen, chosen_line, open_game, open_page, play, start_game, start_throw }
import ./rules/record { Mode }
import ./rules/rivals { Rival }

with test_tabs

test "a stone's rings are painted where the rules put them, and are there after a reload" {
  set_time_limit(120s)
  tab = open_game(:friends)
  expect tab.is_disabled("Throw")
  play(tab, "1/3")
  expect painted_row(tab, 0) == ".g.g.g...L...."
  play(tab, "1/3")
  tab.reload()
  expect painted_row(tab, 0) == "g.g.g.g.vLv.v."
}

test "a click chooses a line, a drag moves it, and hovering then leaves it alone" {
  tab = open_game(:friends)
  click_cell(tab, 13, 6)
  expect chosen_line(tab) == "7/5"
  tab.pointer_down()
  point_at_cell(tab, 4, 0)
  tab.pointer_up()
  point_at_cell(tab, 8, 8)
  expect chosen_line(tab) == "1/3"
  expect painted_row(tab, 0) == "..g.g....L...."
  click_cell(tab, -1, 2)
  expect chosen_line(tab) == "3/3"
}

test "a leaf leaves the water and joins the score once the rings have reached it" {
  set_time_limit(120s)
  tab = open_game(:friends, b_is_threatened)
  expect painted_row(tab, 2)[4] == 'L'
  start_throw(tab, "9/3")
  expect tab.texts(css(".points")) == ["0", "0"] and tab.is_visible("Turn 4")
  wait(5s)
  expect tab.texts(css(".points")) == ["3", "0"] and tab.is_visible("Turn 5")
  expect tab.texts(css(".gold .won .leaf")) == ["B3"]
  expect painted_row(tab, 2)[4] == 'g'
}

test "nothing can be thrown while a stone is in the air, and a reload doesn't lose it" {
  tab = open_game(:friends)
  point_at_cell(tab, 4, 0)
  tab.double_click(css("canvas"))
  tab.double_click(css("canvas"))
  expect tab.is_disabled("Throw") and tab.is_disabled("Square 1")
  tab.reload()
  expect tab.is_visible("Turn 2") and tab.is_enabled("Square 1")
  expect (tab.count(css(".gold .stone")), tab.count(css(".violet .stone"))) == (9, 10)
}

test "a first visit is a duel, in which the rival answers and the turn comes back" {
  tab = open_page()
  expect tab.texts(css(".score h2")) == ["You", "Duckling"]
  play(tab, "5/4")
  expect tab.is_visible("Turn 3") and tab.is_enabled("Square 1")
  expect (tab.count(css(".gold .stone")), tab.count(css(".violet .stone"))) == (9, 9)
}

test "a turn can be played from the keyboard" {
  tab = open_game(:friends)
  for key in ["t", "down", "up", "up", "right", "right"] { tab.press(key) }
  expect chosen_line(tab) == "3/5"
  tab.press("escape")
  expect tab.is_disabled("Throw")
  for key in ["down", "t", "down", "t"] { tab.press(key) }
  wait(5s)
  expect tab.texts(css(".history li")) == ["1 Gold throws from square 5, stride 5."]

  // Violet throws leftward, so the right arrow now shortens the line, unless the slider has it.
  tab.press("right")
  tab.press_in("Look ahead", "right")
  expect chosen_line(tab) == "5/4" and tab.value("Look ahead") == "1"
}

test "Undo takes back a throw and the rival's answer, even while they're being shown" {
  set_time_limit(120s)
  tab = open_game(:duel(:otter))
  expect tab.is_disabled("Undo")
  play(tab, "2/4")
  before = tab.screen()
  start_throw(tab, "6/4")
  wait(each(100ms, 2s, 10s))
  tab.click("Undo")
  tab.hover(css("h1"))
  wait(5s)
  expect tab.screen() == before
}

test "a hint chooses a line that meets the threat, and doesn't throw it" {
  tab = open_game(:friends, b_is_threatened)
  tab.click("Hint")
  expect tab.texts(css(".spoiled")) == ["Stopped Gold takes B3"] and tab.is_enabled("Throw")
}

test "a hint is the Heron's line, whoever the rival is" {
  set_time_limit(120s)
  rival = Rival.all[each(0..Rival.all.size)]
  tab = open_game(:duel(rival), "7/3 9/3")
  tab.click("Hint")
  expect chosen_line(tab) == "4/4"
}

test "two tabs play one game, and each drops its line when the other moves" {
  first = open_game(:friends)
  second = open_page()
  second.click("Square 9")
  start_throw(first, "1/3")
  wait(100ms)
  expect second.is_visible("Turn 2") and second.is_disabled("Throw")
  second.click("Undo")
  wait(5s)
  expect first.is_visible("Turn 1") and first.is_enabled("Square 1")
}

test "a throw in one tab, while the other's stone is in the air, leaves both with both stones" {
  first = open_game(:friends)
  second = open_page()
  start_throw(first, "1/5")
  wait(100ms)
  expect first.is_visible("Gold throws…")
  start_throw(second, "9/3")
  wait(5s)
  for tab in [first, second] {
    expect tab.texts(css(".history li"))
      == ["2 Violet throws from square 9, stride 3.", "1 Gold throws from square 1, stride 5."]
    expect tab.is_visible("Turn 3") and tab.is_enabled("Square 1")
  }
}

test "a duel that's saved on the rival's turn opens on yours" {
  tab = open_game(:duel(:otter), b_is_threatened)
  expect tab.is_visible("Turn 5") and tab.texts(css(".score.throwing h2")) == ["You"]
  expect tab.texts(css(".history li"))[0].contains("That stops the wave at B3.")
}

test "keys do nothing to the game while the rules are open" {
  tab = open_game(:friends, b_is_threatened)
  tab.click("How to play")
  tab.press("u")
  tab.click("Back to the pond")
  expect tab.count(css(".history li")) == 3
}

test "the sound stays off after a reload" {
  tab = open_game(:friends)
  tab.click("Mute")
  tab.reload()
  expect tab.is_visible("Unmute")
}

test "a saved game that can't be read gives a fresh duel" {
  tab = open_page(
    each("nonsense", `{"mode": "friends", "seed": 1, "throws": [{"row": 9, "stride": 3}]}`)
  )
  expect tab.is_visible("Turn 1") and tab.texts(css(".score h2")) == ["You", "Duckling"]
}

test "the game goes on when nothing more can be saved" {
  tab = open_game(:friends)
  tab.set_storage_full(true)
  play(tab, "1/3")
  play(tab, "1/3")
  expect tab.is_visible("Turn 3")
}

test "the keys still work after the button that had the focus is disabled" {
  tab = open_game(:friends)
  play(tab, "1/3")
  tab.press("down")
  expect chosen_line(tab) == "5/3"
}

test "random clicks and keys break nothing" {
  set_time_limit(120s)
  open_game(:friends).run_random_steps(60)
}

test "a double click on a button that uncovers the pond does just what a click does" {
  set_time_limit(120s)
  under_way = saved_game(:friends, b_is_threatened)
  (saved, opener, button): (Str, Str?, Str) = each(
    (saved_game(:puzzle(:pair), "1/3 1/3"), none, "Try again"),
    (under_way, "New game", css(".choice", showing: "Two and two")),
    (under_way, "New game", "Cancel"),
    (under_way, "How to play", "Back to the pond"),
  )

  // In a window of this shape, each of those buttons is over the pond.
  tab = open_page(saved, screen: Screen { width: 1000, height: 720 })
  pond = tab.bounding_box(css("canvas"))

  var outcomes = List<(Text, Int)>()
  for is_double in [false, true] {
    tab.store(:local, "game", saved)
    tab.reload()
    tab.press("down")
    if opener is some(label) { tab.click(label) }
    expect tab.bounding_box(button).overlaps(pond)
    if is_double { tab.double_click(button) } else { tab.click(button) }
    outcomes.push((chosen_line(tab), tab.count(css(".stone"))))
  }

  expect outcomes[1] == outcomes[0]
}

test "holding U down takes back just one throw" {
  tab = open_game(:friends, b_is_threatened)
  tab.key_down("u")
  for _ in 0..3 { tab.key_repeat("u") }
  tab.key_up("u")
  expect tab.is_visible("Turn 3")
}

test "only the arrows repeat while they're held" {
  set_time_limit(120s)
  key = each("t", "u", "h", "escape", "up", "right")
  tab = open_game(:friends, b_is_threatened)
  tab.key_down(key)
  for label in ["Stride 5", "Square 9"] { tab.click(label) }
  before = tab.screen()
  tab.key_repeat(key)
  expect (tab.screen() != before) == (key is "up" | "right")
}

test "a tab that has missed another's throws doesn't save over them" {
  tab = open_game(:friends)
  tab.store(:local, "game", saved_game(:friends, b_is_threatened), is_heard: false)
  start_throw(tab, "5/5")
  tab.reload()
  expect tab.is_visible("Turn 4")
}

test "a tab that's behind catches up, in place of changing a game that nobody has seen in it" {
  set_time_limit(120s)
  newer = each(saved_game(:friends, "7/3 9/3 1/3 2/4"), saved_game(:duel(:frog), "2/5 3/5 4/5 5/5"))
  tab = open_game(:friends, b_is_threatened)
  tab.click("Square 1")
  tab.store(:local, "game", newer, is_heard: false)
  tab.click(each("Undo", "Throw"))
  expect tab.stored(:local, "game") == newer
  expect tab.is_visible("Turn 5") and tab.is_disabled("Throw")
}

// The forecast for one line, which differs from deal to deal.
fn sounding(tab: BrowserTab) -> List<Text> {
  tab.click("Stride 5")
  tab.texts(css("tbody tr"))
}

test "a first visit's deal is still there after a reload" {
  tab = open_page()
  dealt = sounding(tab)
  tab.reload()
  expect sounding(tab) == dealt
}

test "however a duel was dealt, another tab opens on the same one" {
  set_time_limit(120s)
  first = open_page()
  match each("first visit", "storage cleared", "menu") {
    "storage cleared" => first.store(:local, "game", none)
    "menu" => start_game(first, "Frog")
    else => {}
  }

  dealt = sounding(first)
  expect sounding(open_page()) == dealt and sounding(first) == dealt
}

test "a first visit can be played even if its deal can't be saved" {
  tab = open_blank_tab()
  tab.set_storage_full(true)
  tab.visit("/")
  tab.set_frame_rate(2)
  play(tab, "1/3")
  expect tab.is_visible("Turn 3")
}

const learn = "Learn with a puzzle"

test "the puzzle isn't offered while the first stone is in the air, and is again after Undo" {
  tab = open_game(:duel(:otter))
  expect tab.is_visible(learn)
  start_throw(tab, "2/4")
  expect tab.is_visible("You throw…") and not tab.is_visible(learn)
  tab.click("Undo")
  expect tab.is_visible(learn)
}

test "at every moment, the puzzle is offered just when the saved game has no throw" {
  set_time_limit(120s)
  fresh = saved_game(each(Mode.friends, Mode.duel(:duckling)))
  tab = open_page(fresh)
  always(
    () => tab.is_visible(learn) == (tab.stored(:local, "game") == fresh),
    () => {
      for time in [100ms, 5s] {
        start_throw(tab, "2/4")
        wait(time)
        tab.click("Undo")
      }
    },
  )
}

test "a tab that has missed another's first throw catches up, in place of starting the puzzle" {
  tab = open_game(:friends)
  newer = saved_game(:friends, "2/4")
  tab.store(:local, "game", newer, is_heard: false)
  tab.click(learn)
  expect tab.stored(:local, "game") == newer and tab.is_visible("Turn 2")
}

// These are written out, and not made by the page's own types, since players have them already.
test "a game, its wins and its sound setting open from what an earlier version saved" {
  set_time_limit(120s)
  (saved, turn, rival) = each(
    (`{"mode": "friends", "seed": 1}`, "Turn 1", "Violet"),
    (`{"mode": "friends", "seed": 1, "throws": [{"row": 6, "stride": 3}]}`, "Turn 2", "Violet"),
    (`{"mode": {"duel": "otter"}, "seed": 1}`, "Turn 1", "Otter"),
    (`{"mode": {"puzzle": "meet"}, "seed": 1}`, "Turn 2", "Rival"),
    (`{"mode": {"puzzle": "tables"}, "seed": 1}`, "Turn 4", "Rival"),
    (`{"mode": {"puzzle": "crosswind"}, "seed": 1}`, "Turn 1", "Rival"),
  )
  tab = open_page(saved)
  tab.store(:local, "wins", `[{"duel": "frog"}, {"puzzle": "harvest"}]`)
  tab.store(:local, "sound", "false")
  tab.reload()
  expect tab.texts(css(".turn, .score.violet h2")) == [turn, rival] and tab.is_visible("Unmute")
  tab.click("New game")
  expect tab.texts(css(".choice:has(.badge) strong")) == ["Frog Won", "Harvest Won"]
}
