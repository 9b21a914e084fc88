// Muting the sound.
import test_tabs
import ../helpers/tabs { open_game }

with test_tabs

test "the sound stays off after a reload" {
  tab = open_game(:friends)
  tab.click("Mute")
  tab.reload()
  expect tab.is_visible("Unmute")
}
