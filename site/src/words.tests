import ./helpers/games { b_is_threatened, record_of }

expect listed(["A3"]) == "A3"
expect listed(["A3", "B4", "C3"]) == "A3, B4 and C3"
expect swell(Swell { gold: 1, violet: 2 }) == "1 gold ring and 2 violet"

test "the story tells of a meeting that's lined up, and then cancelled" {
  record = record_of(:duel(:otter), "{b_is_threatened} 3/4")
  stories = record.turns().map(turn => story(record, turn))
  expect stories[0] == "You throw from square 7, stride 3."
  expect stories[2] == "You throw from square 1, stride 3. B3 is lined up for you on turn 4."
  expect stories[3].starts_with("Otter throws from square 3, stride 4. That stops the wave at B3.")
}
