import ../helpers/games { record_of, throw_of }
import ./model
import ./rivals { Rival }
import ./stones { all_throws }

fn leaf_named(label: Str) -> Leaf {
  record_of(:friends).game().pond.leaves.first_where(it => it.label() == label)
    else panic("there's no such leaf")
}

fn made(before: Str, label: Str, first: Str) -> Reminder {
  reminder_of(record_of(:friends, before), leaf_named(label), throw_of(first))
    else panic("there's no plan")
}

// The turn and the gain that a reminder offers after these throws.
fn offer(reminder: Reminder, thrown: Str) -> (Int, Int)? {
  plan = try reminder.plan(record_of(:friends, thrown).game())
  expect plan.first == reminder.line and plan.second is none
  (plan.turn else panic("a reminder is never a save"), plan.gain)
}

test "a throw is remembered only if it begins one of the picked leaf's two-stone plans" {
  expect made("", "B3", "7/4").line == throw_of("3/3")
    and made("", "B3", "9/5").line == throw_of("7/3")
  expect reminder_of(record_of(:friends), leaf_named("B3"), throw_of("1/5")) is none
  expect reminder_of(record_of(:friends), leaf_named("C4"), throw_of("8/4")) is none

  // This line takes K3 by itself, and the next only saves B3.
  expect reminder_of(record_of(:friends, "9/5 9/3 1/5"), leaf_named("K3"), throw_of("6/3")) is none
  expect reminder_of(record_of(:friends, "7/3 9/3 1/3"), leaf_named("B3"), throw_of("2/5")) is none
}

test "a reminder is due on its side's next turn, in its own game, and nowhere else" {
  reminder = made("", "B3", "7/4")
  due = record_of(:friends, "7/4 9/3")
  expect reminder.is_due(due) and reminder.is_due(record_of(:friends, "7/4 1/5"))
  expect not reminder.is_due(
    record_of(:friends, each("", "7/4", "7/4 9/3 3/3", "7/4 9/3 1/3 9/3", "8/4 9/3"))
  )
  expect not reminder.is_due(Record { ..due, seed: 2 })
  expect not reminder.is_due(Record { ..due, mode: :duel(:duckling) })
}

test "a throw replaces its own side's reminder, and leaves the other's" {
  (gold, violet) = (made("", "B3", "7/4"), made("7/4", "K3", "9/3"))
  expect after_throw([], record_of(:friends), none, throw_of("7/4")).is_empty()
  expect after_throw([gold], record_of(:friends, "7/4"), leaf_named("K3"), throw_of("9/3"))
    == [gold, violet]
  expect after_throw([gold, violet], record_of(:friends, "7/4 9/3"), none, throw_of("1/5"))
    == [violet]
}

test "a reminder's turn and gain are those after the other side's throw" {
  reminder = made("", "B3", "7/4")
  expect offer(reminder, "7/4 9/3") == (4, 9)
  expect offer(reminder, "7/4 5/4") == (4, 3)

  // This plan was to take J3 on turn 4.
  expect offer(made("", "J3", "3/5"), "3/5 4/3") == (6, 9)

  // The whole plan gained 12, but its first line has already saved the leaf.
  expect offer(made("7/3 9/3 1/3", "B3", "2/4"), "7/3 9/3 1/3 2/4 9/3") == (9, 6)
}

test "a line that no longer takes its leaf isn't offered" {
  expect offer(made("", "B3", "7/4"), "7/4 2/4") is none

  // The first of these would now only save F3, and the second finds it already won.
  expect offer(made("7/4", "F3", "8/5"), "7/4 8/5 1/3") is none
  expect offer(made("7/3 9/3 1/3", "F3", "5/5"), "7/3 9/3 1/3 5/5 1/4") is none
}

test "in a well-played duel, whatever the answer to a plan, its reminder is as a plain model has it" {
  set_time_limit(120s)
  seed = each(0..3)

  var record = Record { mode: :friends, seed }, offered = 0, off = 0
  while record.game().thrower() is some(side) {
    game = record.game()
    for i, leaf in game.pond.leaves {
      if not leaf.is_afloat() { continue }
      begun = model.plans(record.throws, game.pond.leaves, i).two_stone.last() else continue
      reminder = reminder_of(record, leaf, begun.first) else panic("the plan wasn't remembered")
      expect reminder.side == side and reminder.line == begun.second
      for answer in all_throws() {
        throws = record.throws + [begun.first, answer]
        expected = model.finish(throws, game.pond.leaves, i, reminder.line)
        expect reminder.plan(game.played(begun.first).played(answer)) == expected
        if expected is none { off += 1 } else { offered += 1 }
      }
    }

    record = record.with_throw(Rival.frog.choose(game, side, seed))
  }

  expect offered >= 100 and off >= 100
}
