// Games for tests to start from. A line is written as a player writes it, so "7/4" is square 7 with
// stride 4, and "7/4 9/3" is two throws.
import json
import ../rules/record { Mode, Record }
import ../rules/stones { Throw }

pub fn throw_of(line: Str) -> Throw { Throw { row: line[0] - '1', stride: line[2] - '0' } }

pub fn throws_of(lines: Str) -> List<Throw> { lines.words().list().map(line => throw_of(line)) }

// The deal of seed 1 has A at column 2 of row 6, counting from 0, B at (4, 2), C (4, 4), D (4, 8),
// E (6, 7), F (7, 1), G (9, 0), H (9, 4), J (9, 6) and K (11, 2).
pub fn record_of(mode: Mode, thrown: Str = "", seed: Int = 1) -> Record {
  Record { mode, seed, throws: throws_of(thrown) }
}

// What the browser's storage holds for that game.
pub fn saved_game(mode: Mode, thrown: Str = "") -> Text { json.encode(record_of(mode, thrown)) }

// Gold is about to take B3, on turn 4. Its first stone starts two rings four cells from the leaf,
// Violet's stays far off, and Gold's second starts a ring two cells from it.
pub const b_is_threatened = "7/3 9/3 1/3"

// Gold has won B3, and has meetings due at H4 and K3. It's turn 8.
pub const b_is_won = "7/3 9/3 1/3 9/3 9/5 7/5 5/5"

// The start of a game in which Gold takes B3 on turn 4, and both sides then throw short into a
// corner, which lifts nothing. The scripts have the same game in test/support/games.mjs.
pub fn quiet_game(throws: Int) -> Text {
  ("7/3 9/3" + " 1/3 9/3".repeat(9)).words().list()[..throws].join(" ")
}

pub const harvest_solution: List<Text> = ["2/4", "6/3", "7/4"]
