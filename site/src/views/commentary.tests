// The prompt, and the sentence that says what a line does.
import test_tabs { css }
import ../helpers/canvas { point_at_cell }
import ../helpers/games { b_is_threatened }
import ../helpers/tabs { choose_line, open_game, promised }

with test_tabs

test "the sentence says what the chosen line does, in order of leaf names" {
  set_time_limit(120s)
  (thrown, line, sentence) = each(
    ("", "7/4", "Takes or saves nothing yet."),
    (b_is_threatened, "2/4", "Saves B3. Takes K3 on turn 7."),
    ("1/3 1/4 5/4 7/5 4/5 6/4", "2/4", "Delays B3 to turn 9. Takes G3 on turn 7."),
  )
  tab = open_game(:friends, thrown)
  expect promised(tab) == ""
  choose_line(tab, line)
  expect promised(tab) == sentence
  tab.click("Throw")
  expect promised(tab) == ""
}

test "a puzzle has the sentence too, for a chosen line or for Hint's" {
  set_time_limit(120s)
  tab = open_game(:puzzle(:cancel))
  if each(true, false) { choose_line(tab, "5/4") } else { tab.click("Hint") }
  expect promised(tab) == "Saves A3. Saves B3."
}

test "the sentence follows the mouse over the pond, which stays where it is" {
  tab = open_game(:friends, b_is_threatened)
  pond = tab.bounding_box(css("canvas"))
  point_at_cell(tab, 5, 1)
  expect promised(tab) == "Saves B3. Takes K3 on turn 7."
  expect tab.bounding_box(css("canvas")) == pond
  tab.hover(css("h1"))
  expect promised(tab) == ""
}

test "the prompt offers to cancel only the waves that this stone can stop" {
  tab = open_game(:friends, "1/3 1/4 5/4 7/5 4/5 6/4")
  expect tab.texts(css(".prompt")) == [
    "Gold's turn. Violet will take E3 and J3 unless you cancel the wave. This stone can't stop Violet taking B3.",
  ]
}

test "the prompt doesn't speak of cancelling when nothing can be stopped" {
  tab = open_game(:friends, "3/4 2/4 5/4")
  expect tab.texts(css(".prompt"))
    == ["Violet's turn. This stone can't stop Gold taking E3 and D3."]
}
