// When the first puzzle is offered.
import test_tabs { wait }
import ../helpers/games { saved_game }
import ../helpers/tabs { open_game, open_page, start_throw }
import ../rules/record { Mode }

with test_tabs

const learn = "Learn with a puzzle"

test "the puzzle isn't offered while the first stone is in the air, and is again after Undo" {
  tab = open_game(:duel(:otter))
  expect tab.is_visible(learn)
  start_throw(tab, "2/4")
  expect tab.is_visible("You throw…") and not tab.is_visible(learn)
  tab.click("Undo")
  expect tab.is_visible(learn)
}

test "at every moment, the puzzle is offered just when the saved game has no throw" {
  set_time_limit(120s)
  fresh = saved_game(each(Mode.friends, Mode.duel(:duckling)))
  tab = open_page(fresh)
  always(
    () => tab.is_visible(learn) == (tab.stored(:local, "game") == fresh),
    () => {
      for time in [100ms, 5s] {
        start_throw(tab, "2/4")
        wait(time)
        tab.click("Undo")
      }
    },
  )
}

test "a tab that has missed another's first throw catches up, in place of starting the puzzle" {
  tab = open_game(:friends)
  newer = saved_game(:friends, "2/4")
  tab.store(:local, "game", newer, is_heard: false)
  tab.click(learn)
  expect tab.stored(:local, "game") == newer and tab.is_visible("Turn 2")
}
