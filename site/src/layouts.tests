// Which layout a screen gets.
import test_tabs { BoundingBox, BrowserTab, TestColor, css, wait }
import ./helpers/canvas { color_near }
import ./helpers/tabs { open_game, phone }

with test_tabs

fn box_of(tab: BrowserTab, selector: Str) -> BoundingBox { tab.bounding_box(css(selector)) }

fn is_under(lower: BoundingBox, upper: BoundingBox) -> Bool { lower.y >= upper.y + upper.height }

// The leaves to pick, the plans and the controls are to the right of the pond, and all in view.
fn expect_side_by_side(tab: BrowserTab, width: Int, height: Int) {
  pond = box_of(tab, "canvas")
  expect pond.width > pond.height and pond.y + pond.height <= F64(height)
  for box in [box_of(tab, ".leaves"), box_of(tab, ".plans"), box_of(tab, ".controls")] {
    expect box.x >= pond.x + pond.width and box.x + box.width <= F64(width)
    expect box.y >= 0.0 and box.y + box.height <= F64(height)
  }
}

test "a tablet has the pond, with Gold's bank on the left, over the controls and then the plans" {
  tab = open_game(:friends, screen: phone(768, 1024))
  (pond, controls) = (box_of(tab, "canvas"), box_of(tab, ".controls"))
  expect pond.width.round() == 749.0 and pond.width > pond.height
  expect is_under(controls, pond) and is_under(box_of(tab, ".planner"), controls)

  // A chosen square is filled with its side's color.
  tab.tap("Square 1")
  wait(500ms)
  expect color_near(tab, -1, 0, across: -6.0, down: 15.0) is TestColor { r: 255, g: 201, b: 92, .. }
}

test "a low window has the pond on the left, and all that's pressed on the right" {
  tab = open_game(:friends, screen: phone(1000, 480))
  expect box_of(tab, "canvas").width.round() == 649.0
  expect_side_by_side(tab, 1000, 480)
}

test "a phone that's 600 wide is on its side up to 430 high, and upright from 431" {
  tab = open_game(:friends, screen: phone(600, 430))
  expect_side_by_side(tab, 600, 430)
  tab.resize(600, 431)
  pond = box_of(tab, "canvas")
  expect pond.height > pond.width
}
