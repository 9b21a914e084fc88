// Looking ahead by a tap on a figure. Its rules are in look_ahead.stet.
import test_tabs { css, role, wait }
import ../helpers/canvas { color_near, painted_row, shows_future }
import ../helpers/figures { counts, figure }
import ../helpers/games { b_is_threatened, saved_game, throws_of }
import ../helpers/tabs { Screen, chosen_line, open_game, phone, touch_screen }
import ../rules/deal
import ../rules/forecast { Swell }
import ../rules/model
import ../words

with test_tabs

test "a tap shows a figure's rings until another figure is tapped, or the same one again" {
  set_time_limit(120s)
  tab = open_game(:friends, b_is_threatened, screen: touch_screen)
  tab.tap(figure(2, 1))
  wait(2s)
  expect counts(tab) == ["3 gold rings and 0 violet"] and shows_future(tab)

  // On turn 4, B's three rings pass through (6, 0), (6, 6) and (8, 6). The one at (11, 5) misses B.
  for (column, row) in [(6, 0), (6, 6), (8, 6)] { expect color_near(tab, column, row).r > 120 }

  expect color_near(tab, 11, 5).r < 100

  tab.tap(figure(5, 1))
  wait(2s)
  expect counts(tab) == ["1 gold ring and 1 violet"] and shows_future(tab)
  expect color_near(tab, 6, 0).r < 100

  tab.tap(figure(5, 1))
  expect counts(tab).is_empty() and not shows_future(tab)
  expect chosen_line(tab) == "4" and tab.is_disabled("Throw")
}

test "on a phone, a tapped figure's rings stay while the page is scrolled, and go with Undo" {
  set_time_limit(120s)
  tab = open_game(:friends, b_is_threatened, screen: phone(390, 760))
  tab.finger_down(css("canvas"), 10.0, 400.0)
  tab.finger_move(css("canvas"), 10.0, 100.0)
  tab.finger_up()
  tab.tap(figure(2, 1))

  // Swipes that start on the same figure, on another and on the pond bring the page to its top.
  for (target, from, to) in [
    (figure(2, 1), 10.0, 60.0), (figure(1, 4), 10.0, 60.0), (css("canvas"), 200.0, 600.0),
  ] {
    top = tab.bounding_box(css("h1")).y
    tab.finger_down(target, 10.0, from)
    tab.finger_move(target, 10.0, to)
    tab.finger_up()
    expect tab.bounding_box(css("h1")).y > top
  }

  expect tab.bounding_box(css("h1")).y >= 0.0
  expect counts(tab) == ["3 gold rings and 0 violet"] and shows_future(tab)

  // The count is still on the screen, and hides none of the pond.
  count = tab.bounding_box(role(:tooltip))
  expect 0.0 <= count.y and count.y + count.height <= tab.bounding_box(css("canvas")).y

  tab.tap("Undo")
  expect tab.is_visible("Turn 3") and counts(tab).is_empty() and not shows_future(tab)
}

test "a swipe that starts on a figure only scrolls" {
  set_time_limit(120s)
  tab = open_game(:friends, b_is_threatened, screen: phone(390, 760))
  tab.finger_down(figure(2, 1), 10.0, 10.0)
  expect not shows_future(tab)
  (across, down) = each((0.0, -100.0), (150.0, 0.0))
  tab.finger_move(figure(2, 1), 10.0 + across, 10.0 + down)
  tab.finger_up()
  expect not shows_future(tab) and counts(tab).is_empty() and tab.is_disabled("Throw")
}

test "a tap on any figure gives its own count, even from behind the last one's, and keeps the line" {
  set_time_limit(120s)
  tab = open_game(:friends, b_is_threatened, screen: touch_screen)
  tab.tap("Square 3")
  before = (tab.stored(:local, "game"), chosen_line(tab))
  thrown = throws_of("{b_is_threatened} 3/4")
  leaves = deal.duel(1).pond.leaves
  ahead = each(1..=6)
  for i, leaf in reverse leaves {
    tab.finger_down(figure(i + 1, ahead), 20.0, 12.0)
    tab.finger_up()
    (gold, violet) = model.rings_under(thrown, leaf.cell, 3 + ahead)
    expect counts(tab) == [words.swell(Swell { gold, violet })]

    // It's just above its figure, and so over the next one.
    if i > 0 {
      expect tab.bounding_box(role(:tooltip)).overlaps(tab.bounding_box(figure(i, ahead)))
    }
  }

  expect (tab.stored(:local, "game"), chosen_line(tab)) == before
}

test "a tap anywhere else ends the look, and does just what it would have done without it" {
  set_time_limit(120s)

  // Throw is disabled, and none stands for the empty foot of the window.
  target: Str? = each(
    css("h1"),
    css("canvas"),
    css("tbody tr:last-child .leaf"),
    "Square 2",
    "Throw",
    "Hint",
    "How to play",
    "Look ahead",
    none,
  )
  tab = open_game(:friends, b_is_threatened, screen: Screen {
    ..touch_screen,
    width: 390,
    height: 1700,
  })

  var outcomes = List<(Text, Bool)>()
  for is_looking in [false, true] {
    tab.reload()
    if is_looking { tab.tap(figure(2, 1)) }
    expect counts(tab).size == Int(is_looking)
    if target is some(element) {
      box = tab.bounding_box(element)
      tab.finger_down(css("html"), box.x + box.width / 2.0, box.y + box.height / 2.0)
    } else {
      tab.finger_down(css("html"), 5.0, 1690.0)
    }

    tab.finger_up()
    expect counts(tab).is_empty()
    outcomes.push(("{tab.screen()} {chosen_line(tab)}", shows_future(tab)))
  }

  expect outcomes[1] == outcomes[0]
}

test "the slider has the pond again when the look ends, or when it's moved" {
  set_time_limit(120s)
  tab = open_game(:friends, "1/3", screen: touch_screen)
  is_moved_first = each(true, false)
  if is_moved_first { tab.type("Look ahead", "2") }
  tab.tap(figure(1, 6))
  wait(1s)
  expect painted_row(tab, 0) == ".........L...."
  if is_moved_first { tab.tap(figure(1, 6)) } else { tab.type("Look ahead", "2") }
  wait(1s)
  expect painted_row(tab, 0) == ".g...g.g.L...." and counts(tab).is_empty()
}

test "a tapped figure's rings go whenever the game changes" {
  set_time_limit(120s)
  change = each("thrown", "undone", "another tab", "played out")
  tab = open_game(:friends, b_is_threatened, screen: touch_screen)
  tab.tap("Square 9")
  if change == "played out" { tab.tap("Throw") }
  tab.tap(figure(1, 5))
  expect counts(tab).size == 1
  match change {
    "thrown" => tab.press("t")
    "undone" => tab.press("u")
    "another tab" => tab.store(:local, "game", saved_game(:duel(:frog)))
    else => wait(5s)
  }

  expect counts(tab).is_empty()
  wait(5s)
  expect not shows_future(tab)
}

test "the mouse and the keyboard have the pond while they're on a figure, even after a tap" {
  set_time_limit(120s)
  tab = open_game(:friends, b_is_threatened)
  tab.tap(figure(2, 1))
  if each(true, false) { tab.hover(figure(5, 1)) } else { tab.focus(figure(5, 1)) }
  wait(2s)
  expect counts(tab) == ["1 gold ring and 1 violet"] and color_near(tab, 6, 0).r < 100

  tab.tap(figure(2, 1))
  wait(2s)
  expect counts(tab) == ["3 gold rings and 0 violet"] and color_near(tab, 6, 0).r > 120

  tab.click(css("h1"))
  expect counts(tab).is_empty() and not shows_future(tab)
}
