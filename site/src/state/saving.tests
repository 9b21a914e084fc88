// Saving the game, and opening it again.
import test_tabs { BrowserTab, css, open_blank_tab }
import ../helpers/games { b_is_threatened }
import ../helpers/tabs { open_game, open_page, play, start_game }

with test_tabs

// These are written out, and not made by the page's own types, since players have them already.
test "a game, its wins and its sound setting open from what an earlier version saved" {
  set_time_limit(120s)
  (saved, turn, rival) = each(
    (`{"mode": "friends", "seed": 1}`, "Turn 1", "Violet"),
    (`{"mode": "friends", "seed": 1, "throws": [{"row": 6, "stride": 3}]}`, "Turn 2", "Violet"),
    (`{"mode": {"duel": "otter"}, "seed": 1}`, "Turn 1", "Otter"),
    (`{"mode": {"puzzle": "meet"}, "seed": 1}`, "Turn 2", "Rival"),
    (`{"mode": {"puzzle": "tables"}, "seed": 1}`, "Turn 4", "Rival"),
    (`{"mode": {"puzzle": "crosswind"}, "seed": 1}`, "Turn 1", "Rival"),
  )
  tab = open_page(saved)
  tab.store(:local, "wins", `[{"duel": "frog"}, {"puzzle": "harvest"}]`)
  tab.store(:local, "sound", "false")
  tab.reload()
  expect tab.texts(css(".turn, .score.violet h2")) == [turn, rival] and tab.is_visible("Unmute")
  tab.click("New game")
  expect tab.texts(css(".choice:has(.badge) strong")) == ["Frog Won", "Harvest Won"]
}

test "a duel that's saved on the rival's turn opens on yours" {
  tab = open_game(:duel(:otter), b_is_threatened)
  expect tab.is_visible("Turn 5") and tab.texts(css(".score.throwing h2")) == ["You"]
  expect tab.texts(css(".history li"))[0].contains("That stops the wave at B3.")
}

test "a saved game that can't be read gives a fresh duel" {
  tab = open_page(
    each("nonsense", `{"mode": "friends", "seed": 1, "throws": [{"row": 9, "stride": 3}]}`)
  )
  expect tab.is_visible("Turn 1") and tab.texts(css(".score h2")) == ["You", "Duckling"]
}

test "the game goes on when nothing more can be saved" {
  tab = open_game(:friends)
  tab.set_storage_full(true)
  play(tab, "1/3")
  play(tab, "1/3")
  expect tab.is_visible("Turn 3")
}

// The forecast for one line, which differs from deal to deal.
fn sounding(tab: BrowserTab) -> List<Text> {
  tab.click("Stride 5")
  tab.texts(css("tbody tr"))
}

test "a first visit's deal is still there after a reload" {
  tab = open_page()
  dealt = sounding(tab)
  tab.reload()
  expect sounding(tab) == dealt
}

test "however a duel was dealt, another tab opens on the same one" {
  set_time_limit(120s)
  first = open_page()
  match each("first visit", "storage cleared", "menu") {
    "storage cleared" => first.store(:local, "game", none)
    "menu" => start_game(first, "Frog")
    else => {}
  }

  dealt = sounding(first)
  expect sounding(open_page()) == dealt and sounding(first) == dealt
}

test "a first visit can be played even if its deal can't be saved" {
  tab = open_blank_tab()
  tab.set_storage_full(true)
  tab.visit("/")
  tab.set_frame_rate(2)
  play(tab, "1/3")
  expect tab.is_visible("Turn 3")
}
