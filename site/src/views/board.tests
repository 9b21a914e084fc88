// What's painted on the pond.
import test_tabs { BrowserTab, TestColor, css, wait }
import ../helpers/canvas { badge_of, color_near, painted_row }
import ../helpers/figures { figure }
import ../helpers/games { b_is_threatened }
import ../helpers/tabs { open_game, play, start_throw }

with test_tabs

// The pick's mark has a white corner here.
fn is_marked(tab: BrowserTab, column: Int, row: Int) -> Bool {
  color_near(tab, column, row, across: 44.0, down: 44.0).r > 200
}

// Whether the line of each of the six rings is bright, in the order in which they were started.
// Each is looked at between two cells, where it has no bead.
fn lit_rings(tab: BrowserTab) -> List<Bool> {
  wait(1s)
  [
    (2, 6, 3, -1.4), (4, 6, 3, -0.2), (11, 8, 2, -1.3), (9, 8, 2, -2.4), (2, 0, 1, 2.0),
    (4, 0, 1, 0.4),
  ].map(((column, row, radius, angle)) => {
    (across, down) = (60.0 * F64(radius) * angle.cos(), 60.0 * F64(radius) * angle.sin())
    [-1.0, 0.0, 1.0].any(off => {
      color_near(tab, column, row, across: across + off, down: down + off).r > 100
    })
  })
}

test "the pond marks the picked leaf, and dims the rings that won't reach it" {
  set_time_limit(120s)
  tab = open_game(:friends, b_is_threatened)
  tab.click("Pick B3")
  expect lit_rings(tab) == [true, true, false, false, true, true]
  expect is_marked(tab, 4, 2) and not is_marked(tab, 11, 2)

  // The beads go with their rings.
  expect color_near(tab, 5, 0).r > 120 and color_near(tab, 10, 6).r < 100

  tab.press("escape")
  expect lit_rings(tab) == [true].repeat(6) and not is_marked(tab, 4, 2)
  expect color_near(tab, 10, 6).r > 120
}

test "a figure that's looked at has the rings to itself, and the pick then has them back" {
  set_time_limit(120s)
  tab = open_game(:friends, b_is_threatened)
  tab.click("Pick B3")

  // On turn 4, J has Violet's ring round (11, 8), which passes through (11, 5).
  tab.hover(figure(9, 1))
  wait(1s)
  expect color_near(tab, 11, 5).r > 100 and color_near(tab, 6, 0).r < 100
  tab.hover(css("h1"))
  expect lit_rings(tab) == [true, true, false, false, true, true]
}

test "a leaf with a meeting has a halo in its winner's color" {
  tab = open_game(:friends, b_is_threatened)
  wait(500ms)
  expect color_near(tab, 4, 2, down: 36.0) is TestColor { r: 255, g: 201, b: 92, .. }
  expect color_near(tab, 11, 2, down: 36.0).r < 100
}

test "a leaf has a badge, in its wave's color, only while a turn plays or you look ahead" {
  set_time_limit(120s)

  // One of Violet's rings is passing under J now, another will on turn 4, and one of Gold's on
  // turn 5.
  tab = open_game(:friends, b_is_threatened)
  wait(500ms)
  expect badge_of(tab, 9, 6) == "."

  for (ahead, badge) in [("1", "v"), ("2", "g"), ("0", ".")] {
    tab.type("Look ahead", ahead)
    wait(1s)
    expect badge_of(tab, 9, 6) == badge
  }

  tab.hover(figure(9, 2))
  wait(1s)
  expect badge_of(tab, 9, 6) == "g"

  start_throw(tab, "1/5")
  wait(1s)
  expect badge_of(tab, 9, 6) == "v"
  wait(5s)
  expect badge_of(tab, 9, 6) == "."
}

test "a stone's rings are painted where the rules put them, and are there after a reload" {
  set_time_limit(120s)
  tab = open_game(:friends)
  expect tab.is_disabled("Throw")
  play(tab, "1/3")
  expect painted_row(tab, 0) == ".g.g.g...L...."
  play(tab, "1/3")
  tab.reload()
  expect painted_row(tab, 0) == "g.g.g.g.vLv.v."
}
