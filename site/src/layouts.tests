// Which layout a screen gets, and that a turn fits on a phone. The layouts are in site/layouts.
import test_tabs { BoundingBox, BrowserTab, TestColor, css, wait }
import ./helpers/canvas { badge_of, color_near }
import ./helpers/games { b_is_threatened, saved_game }
import ./helpers/tabs {
  Screen, chosen_line, open_game, open_page, phone, plan_button, play, promised, touch,
}
import ./rules/puzzles { Puzzle }

with test_tabs

fn box_of(tab: BrowserTab, selector: Str) -> BoundingBox { tab.bounding_box(css(selector)) }

fn is_under(lower: BoundingBox, upper: BoundingBox) -> Bool { lower.y >= upper.y + upper.height }

// The leaves to pick, the plans and the controls are to the right of the pond, and all in view.
fn expect_side_by_side(tab: BrowserTab, width: Int, height: Int) {
  pond = box_of(tab, "canvas")
  expect pond.width > pond.height and pond.y + pond.height <= F64(height)
  for box in [box_of(tab, ".leaves"), box_of(tab, ".plans"), box_of(tab, ".controls")] {
    expect box.x >= pond.x + pond.width and box.x + box.width <= F64(width)
    expect box.y >= 0.0 and box.y + box.height <= F64(height)
  }
}

test "a tablet has the pond, with Gold's bank on the left, over the controls and then the plans" {
  tab = open_game(:friends, screen: phone(768, 1024))
  (pond, controls) = (box_of(tab, "canvas"), box_of(tab, ".controls"))
  expect pond.width.round() == 749.0 and pond.width > pond.height
  expect is_under(controls, pond) and is_under(box_of(tab, ".planner"), controls)

  // A chosen square is filled with its side's color.
  tab.tap("Square 1")
  wait(500ms)
  expect color_near(tab, -1, 0, across: -6.0, down: 15.0) is TestColor { r: 255, g: 201, b: 92, .. }
}

test "a low window has the pond on the left, and all that's pressed on the right" {
  tab = open_game(:friends, screen: phone(1000, 480))
  expect box_of(tab, "canvas").width.round() == 649.0
  expect_side_by_side(tab, 1000, 480)
}

test "a phone that's 600 wide is on its side up to 430 high, and upright from 431" {
  tab = open_game(:friends, screen: phone(600, 430))
  expect_side_by_side(tab, 600, 430)
  tab.resize(600, 431)
  pond = box_of(tab, "canvas")
  expect pond.height > pond.width
}

test "on a phone the pond stands upright, and fits with its controls" {
  tab = open_game(:puzzle(:meet), screen: Screen { width: 390, height: 760 })
  wait(500ms)
  pond = tab.bounding_box(css("canvas"))
  throw = tab.bounding_box("Throw")
  expect pond.height > pond.width and throw.y + throw.height <= 760.0
  expect not tab.overflows_horizontally(css("html"))

  // This is the far end of the last row, which is where a long throw from square 9 sinks.
  (x, y) = (pond.width * 534.0 / 588.0, pond.height * 120.0 / 1020.0)
  tab.finger_down(css("canvas"), x, y)
  tab.finger_up()
  wait(500ms)
  expect chosen_line(tab) == "9/5" and tab.color_at(css("canvas"), x, y).r == 255

  tab.tap("Square 9")
  expect tab.is_disabled("Throw") and tab.is_visible("if nobody throws again")
}

// The page is at its top, and all that a turn needs is on the screen, with none over another.
fn expect_in_view(tab: BrowserTab, width: Int, height: Int) {
  parts = ".scores, .tools, .prompt, canvas, .promise, .controls button, .leaves button, .reminder, .plans"
  boxes = tab.bounding_boxes(css(parts))
  expect boxes.size >= 18 and not tab.overflows_horizontally(css("html"))
  for i, box in boxes {
    expect box.x >= 0.0 and box.x + box.width <= F64(width)
    expect box.y >= 0.0 and box.y + box.height <= F64(height)
    expect boxes[..i].all(other => not other.overlaps(box))
  }
}

test "on a phone, either way up, a leaf is picked and saved with the whole pond in view" {
  set_time_limit(120s)
  (width, height) = each((844, 390), (390, 760), (390, 700))
  tab = open_game(:friends, b_is_threatened, screen: phone(width, height))
  pond = tab.bounding_box(css("canvas"))
  expect_in_view(tab, width, height)

  // J has one of Violet's rings under it.
  wait(500ms)
  expect badge_of(tab, 9, 6) == "."

  touch(tab, "Pick B3")
  touch(tab, plan_button("2/4 gain 6"))
  expect promised(tab) == "Saves B3. Takes K3 on turn 7."
  expect_in_view(tab, width, height)
  expect tab.bounding_box(css("canvas")) == pond

  touch(tab, "Throw")
  wait(500ms)
  expect badge_of(tab, 9, 6) == "v"
  wait(5s)
  expect tab.is_visible("Turn 5") and tab.is_enabled("Pick B3")
}

test "on a phone, the last plan is reached by swiping the list, and the pond stays put" {
  set_time_limit(120s)
  (width, height) = each((844, 390), (390, 760), (390, 700))
  tab = open_game(:friends, b_is_threatened, screen: phone(width, height))
  touch(tab, "Pick B3")
  for _ in 0..3 {
    tab.finger_down(css(".plans"), 50.0, 130.0)
    tab.finger_move(css(".plans"), 50.0, 10.0)
    tab.finger_up()
  }

  touch(tab, plan_button("4/4 then 7/5 turn 9, gain 9"))
  expect chosen_line(tab) == "4/4"
  expect_in_view(tab, width, height)
}

test "on a phone, a long prompt or a long sentence leaves everything in view" {
  set_time_limit(120s)
  (width, height) = each((844, 390), (390, 760), (390, 700))
  (saved, longest) = each(
    (saved_game(:friends, "3/5 7/5 7/4 5/5 3/4 5/4"), ".prompt"),
    (saved_game(:friends, "6/4 4/4 4/5 4/5 6/5 9/3 8/4 5/5 8/4"), ".promise"),
    (saved_game(:puzzle(:meet)), ".prompt"),
  )
  tab = open_page(saved, screen: phone(width, height))
  touch(tab, "Square 5")
  expect tab.texts(css(longest))[0].size > 100
  expect_in_view(tab, width, height)
}

// Plays the first line of 7/4 then 3/3, and Violet's 9/3, by touch alone.
fn begin_plan_by_touch(tab: BrowserTab) {
  for target in ["Pick B3", plan_button("7/4 then 3/3 turn 4, gain 9"), "Throw"] {
    touch(tab, target)
  }

  wait(5s)
  for target in ["Square 9", "Stride 3", "Throw"] { touch(tab, target) }
  wait(5s)
}

test "on a phone, either way up, a reminder is chosen and thrown with the whole pond in view" {
  set_time_limit(120s)
  (width, height) = each((844, 390), (390, 760), (390, 700))
  tab = open_game(:friends, screen: phone(width, height))
  pond = tab.bounding_box(css("canvas"))
  begin_plan_by_touch(tab)
  expect tab.is_visible("Turn 3") and tab.is_visible("Finish B3")
  expect_in_view(tab, width, height)

  touch(tab, plan_button("3/3 turn 4, gain 9"))
  expect promised(tab) == "Takes A3 on turn 6. Takes B3 on turn 4. Takes F3 on turn 5."
  expect_in_view(tab, width, height)
  expect tab.bounding_box(css("canvas")) == pond

  touch(tab, "Throw")
  wait(5s)
  expect tab.is_visible("Turn 4")
}

test "on a phone, a reminder stays put while the list under it is swiped" {
  set_time_limit(120s)
  tab = open_game(:friends, screen: phone(844, 390))
  begin_plan_by_touch(tab)
  place = tab.bounding_box(css(".reminder"))
  touch(tab, "Pick B3")
  top = tab.bounding_box(css(".plans p")).y
  tab.finger_down(css(".plans"), 50.0, 80.0)
  tab.finger_move(css(".plans"), 50.0, 10.0)
  tab.finger_up()
  expect tab.bounding_box(css(".plans p")).y < top and tab.bounding_box(css(".reminder")) == place
  expect_in_view(tab, 844, 390)
}

test "on a small phone on its side, a stone is thrown with the whole pond and every leaf in view" {
  set_time_limit(120s)
  (width, height) = each((568, 320), (600, 360))
  tab = open_game(:friends, screen: phone(width, height))
  expect_in_view(tab, width, height)
  expect tab.count(css(".leaves button")) == 10
  for target in ["Square 7", "Stride 4", "Throw"] { touch(tab, target) }
  expect tab.stored(:local, "game") == saved_game(:friends, "7/4")
}

test "on a small phone on its side, a long brief leaves all of Throw in view" {
  (puzzle, width, height) = each((Puzzle.meet, 667, 375), (Puzzle.crosswind, 640, 360))
  expect_in_view(open_game(:puzzle(puzzle), screen: phone(width, height)), width, height)
}

// Whether the list has all of this plan in it, above the fade at its foot.
fn shows_whole(tab: BrowserTab, text: Str) -> Bool {
  (frame, box) = (tab.bounding_box(css(".plans")), tab.bounding_box(plan_button(text)))
  frame.y <= box.y and box.y + box.height <= frame.y + frame.height - 8.0
}

test "on a short phone on its side, a reminder leaves room for the sentence and for each plan" {
  set_time_limit(120s)
  (width, height) = each((750, 292), (800, 280), (568, 320))
  tab = open_game(:friends, screen: phone(width, height))
  tab.tap("Pick B3")
  play(tab, "7/4")
  play(tab, "9/3")
  expect tab.texts(css(".reminder :is(h3, button)")) == ["Finish B3", "3/3 turn 4, gain 9"]
  expect_in_view(tab, width, height)

  for target in [plan_button("3/3 turn 4, gain 9"), "Pick K3"] { touch(tab, target) }
  expect promised(tab) == "Takes A3 on turn 6. Takes B3 on turn 4. Takes F3 on turn 5."
  reminder = tab.bounding_box(css(".reminder"))
  for text in ["6/5 turn 6, gain 3", "7/5 turn 6, gain 3"] {
    for _ in 0..10 {
      if not shows_whole(tab, text) { tab.scroll_by(css(".plans"), 0.0, 10.0) }
    }

    expect shows_whole(tab, text)
  }

  expect_in_view(tab, width, height)
  expect tab.bounding_box(css(".reminder")) == reminder
}
