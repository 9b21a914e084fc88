import ../helpers/games { quiet_game, record_of }
import ./effects { unstoppable }
import ./model
import ./record { Record }
import ./rivals { Rival }

fn plans_after(thrown: Str, name: Str) -> Plans {
  game = record_of(:friends, thrown).game()
  place = game.pond.leaves.find_where(it => it.label() == name) else panic("there's no such leaf")
  plans_for(game, game.thrower() else panic("the game is over"), place)
}

fn written(line: Throw) -> Text { "{line.row + 1}/{line.stride}" }

// Each plan as in "7/4 then 3/3, turn 4 (9)".
fn listed(group: [Plan]) -> List<Text> {
  group.map(plan => {
    second = if plan.second is some(line) { " then {written(line)}" } else { "" }
    turn = if plan.turn is some(taken) { ", turn {taken}" } else { "" }
    "{written(plan.first)}{second}{turn} ({plan.gain})"
  })
}

test "before any throw, a leaf takes two stones, if it can be had at all" {
  plans = plans_after("", "B3")
  expect plans.due is none and plans.takes.is_empty() and plans.saves.is_empty()
  expect plans.two_stone.size == 9
  expect listed(plans.two_stone[..5]) == [
    "7/4 then 3/3, turn 4 (9)",
    "8/4 then 6/5, turn 5 (9)",
    "9/3 then 7/5, turn 6 (6)",
    "9/4 then 3/5, turn 6 (6)",
    "7/3 then 1/3, turn 4 (3)",
  ]
  expect listed(plans.two_stone[8..]) == ["9/5 then 7/3, turn 6 (3)"]
  expect plans_after("", "C4").is_empty()
}

test "a leaf that one stone can only save may be taken with two" {
  plans = plans_after("7/3 9/3 1/3", "B3")
  expect plans.takes.is_empty()
  expect listed(plans.saves) == ["2/4 (6)", "3/4 (6)", "4/4 (6)", "2/5 (3)", "3/5 (3)", "4/5 (3)"]
  expect listed(plans.two_stone)
    == ["2/4 then 7/5, turn 9 (12)", "3/4 then 7/5, turn 9 (12)", "4/4 then 7/5, turn 9 (9)"]
}

test "a leaf that one stone takes has no two-stone plans" {
  plans = plans_after("9/5 9/3 1/5", "K3")
  expect listed(plans.takes) == ["6/3, turn 7 (6)"] and plans.two_stone.is_empty()
  expect listed(plans.saves) == ["1/3 (3)", "1/5 (3)", "5/3 (3)", "5/5 (3)", "6/4 (3)"]
}

test "a delay is no plan, and a take isn't also a save" {
  thrown = "1/3 1/4 5/4 7/5 4/5 6/4"
  expect plans_after(thrown, "B3").is_empty()
  plans = plans_after(thrown, "E3")
  expect listed(plans.takes) == ["7/4, turn 8 (9)", "9/4, turn 8 (6)"] and plans.saves.is_empty()
}

test "a leaf that's already due is taken by the lines that get it sooner" {
  plans = plans_after("7/5 8/4 4/3 5/5", "F3")
  expect plans.due == 6 and plans.saves.is_empty() and plans.two_stone.is_empty()
  expect listed(plans.takes) == ["3/4, turn 5 (3)", "1/4, turn 5 (0)", "2/4, turn 5 (0)"]
}

test "a two-stone plan may use the last two stones, and needs them both" {
  quiet = quiet_game(16)
  two_stone = listed(plans_after(quiet, "D3").two_stone)
  expect two_stone.size == 8 and two_stone[0] == "3/4 then 5/5, turn 22 (15)"
  expect plans_after("{quiet} 4/3 5/5", "D3").is_empty()
  last = plans_after("{quiet} 4/3 5/5", "G3")
  expect listed(last.takes + last.saves + last.two_stone) == ["5/5, turn 22 (3)"]
}

// Random throws seldom meet, so these games are played by a rival.
test "on every turn of a well-played duel, each leaf's plans are as a plain model has them" {
  set_time_limit(120s)
  seed = each(0..3)

  var record = Record { mode: :friends, seed }, found = 0
  while record.game().thrower() is some(side) {
    game = record.game()
    for i, leaf in game.pond.leaves {
      if not leaf.is_afloat() { continue }
      expected = model.plans(record.throws, game.pond.leaves, i)
      expect plans_for(game, side, i) == expected
      found += Int(not expected.is_empty())

      is_threatened = model.capture_by(record.throws, leaf, 30)?.side == side.other()
      has_answer = not expected.takes.is_empty() or not expected.saves.is_empty()
      expect unstoppable(game, side).has(leaf) == (is_threatened and not has_answer)
    }

    record = record.with_throw(Rival.frog.choose(game, side, seed))
  }

  expect found >= 50
}
