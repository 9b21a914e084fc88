import test_tabs { BrowserTab, css, open_tab, wait }
import ../helpers { open_game, open_on_phone, pressed, saved_game, touch }

with test_tabs

const notice = "No line can solve it from here. Undo your last throw."

// How many times the page says so, wherever that is.
fn notices(tab: BrowserTab) -> Int {
  tab.screen().split_text("No line can solve it").list().size - 1
}

test "a lost puzzle says so once, covers nothing, and after Undo its hint can be thrown at once" {
  set_time_limit(120s)
  (width, height, is_phone) = each((390, 700, true), (844, 390, true), (1280, 800, false))
  harvest = saved_game(:puzzle(:harvest), [])
  tab = if is_phone { open_on_phone(harvest, width, height) } else { open_game(harvest) }
  helpers.play(tab, 1, 3)
  pond = tab.bounding_box(css("canvas"))
  for _ in 0..3 { press(tab, "Hint", is_phone) }
  expect notices(tab) == 1 and tab.bounding_box(css("canvas")) == pond

  place = tab.bounding_box(css("*", text: notice))
  expect place.y >= 0.0 and place.y + place.height <= F64(height)
  for box in tab.bounding_boxes(css("canvas, .promise, .controls button, .tools button")) {
    expect not place.overlaps(box)
  }

  press(tab, "Undo", is_phone)
  expect notices(tab) == 0
  press(tab, "Hint", is_phone)
  expect pressed(tab) == ["2", "4"]
  press(tab, "Throw", is_phone)
  expect tab.stored(:local, "game") == saved_game(:puzzle(:harvest), [(1, 4)])
}

fn press(tab: BrowserTab, target: Str, is_phone: Bool) {
  if is_phone { touch(tab, target) } else { tab.click(target) }
}

test "the notice doesn't follow you into a new game, or outlast an Undo in another tab" {
  set_time_limit(120s)
  tab = open_game(saved_game(:puzzle(:harvest), [(0, 3)]))
  tab.click("Hint")
  expect notices(tab) == 1
  if each(true, false) {
    helpers.start_game(tab, "First meeting")
  } else {
    other = open_tab("/")
    other.set_frame_rate(2)
    other.click("Undo")
    wait(100ms)
  }

  expect notices(tab) == 0
}
