// How the page puts things into words.
import ./paint/timing { Beat }
import ./rules/effects { Effect, unstoppable }
import ./rules/forecast { Meeting, Swell, forecast, schedule }
import ./rules/game { Game }
import ./rules/plans { Plan, Plans }
import ./rules/pond { Leaf }
import ./rules/puzzles { brief_of }
import ./rules/record { Record, Turn }
import ./rules/reminders { Reminder }
import ./rules/stones { Side, Throw }

pub fn signed(net: Int) -> Text {
  if net > 0 { "+{net}" } else if net < 0 { "−{-net}" } else { "0" }
}

pub fn swell(rings: Swell) -> Text {
  if rings.is_calm() { return "No rings" }
  "{rings.gold.with_noun("gold ring", "gold rings")} and {rings.violet} violet"
}

// A side's name and a verb that agrees with it, as in "Otter takes" or "You take".
pub fn doing(record: Record, side: Side, verb: Str) -> Text {
  ending = if record.is_you(side) { "" } else { "s" }
  "{record.name_of(side)} {verb}{ending}"
}

// A side's name in the middle of a sentence.
fn mention(record: Record, side: Side) -> Text {
  if record.is_you(side) { "you" } else { record.name_of(side) }
}

fn listed(items: [Text]) -> Text {
  if items.size <= 1 { return items.join("") }
  "{items[..items.size - 1].join(", ")} and {items[items.size - 1]}"
}

fn leaves_in(meetings: [Meeting]) -> Text { listed(meetings.map(meeting => meeting.leaf.label())) }

fn captures(record: Record, turn: Turn) -> List<Text> {
  Side.all.filter_map(side => {
    won = turn.leaves_won().filter(leaf => leaf.capture?.side == side)
    if won.is_empty() { return none }
    "{doing(record, side, "take")} {listed(won.map(leaf => leaf.label()))}."
  })
}

// What a throw changed in the schedule.
fn consequences(record: Record, turn: Turn) -> List<Text> {
  before = schedule(forecast(turn.before.pond))
  after = schedule(forecast(turn.before.splashed(turn.throw)))
  stopped = before.filter(meeting => not meeting.is_kept_in(after))
  made = after.filter(meeting => meeting.turn > turn.number() and not meeting.is_kept_in(before))

  var sentences = List<Text>()
  if not stopped.is_empty() {
    sentences.push("That stops the wave at {leaves_in(stopped)}.")
  }

  for meeting in made {
    winner = mention(record, meeting.side)
    sentences.push("{meeting.leaf.label()} is lined up for {winner} on turn {meeting.turn}.")
  }

  sentences
}

pub fn story(record: Record, turn: Turn) -> Text {
  opening = if (turn.before.thrower(), turn.throw) is (some(side), some(throw)) {
    "{doing(record, side, "throw")} from square {throw.row + 1}, stride {throw.stride}."
  } else {
    "The rings roll on."
  }

  ([opening] + consequences(record, turn) + captures(record, turn)).join(" ")
}

pub fn happening(record: Record, beat: Beat) -> Text {
  if beat.stage == :gathering { return captures(record, beat.turn).join(" ") }
  side = beat.turn.before.thrower() else return "The stones are gone, and the rings roll on…"
  "{doing(record, side, "throw")}…"
}

// What a line would do, as in "Saves B3. Takes K3 on turn 7."
pub fn promise(effects: [(Leaf, Effect)]) -> Text {
  if effects.is_empty() { return "Takes or saves nothing yet." }
  sentences = effects.map(((leaf, effect)) => match effect {
    :takes(turn) => "Takes {leaf.label()} on turn {turn}."
    :saves => "Saves {leaf.label()}."
    :delays(turn) => "Delays {leaf.label()} to turn {turn}."
  })

  sentences.join(" ")
}

// What's said above a leaf's plans.
pub fn about_plans(record: Record, side: Side, leaf: Leaf, plans: Plans) -> Text {
  var sentences = List<Text>()
  if plans.due is some(turn) {
    sentences.push("{leaf.label()} is already due to {mention(record, side)} on turn {turn}.")
    if plans.is_empty() { sentences.push("There's no plan that takes it sooner.") }
  } else if plans.is_empty() {
    sentences.push("There's no plan for {leaf.label()}.")
  }

  sentences.push("Plans suppose that {record.name_of(side.other())} throws nothing more.")
  sentences.join(" ")
}

fn written(line: Throw) -> Text { "{line.row + 1}/{line.stride}" }

pub fn lines_of(plan: Plan) -> Text {
  second = plan.second else return written(plan.first)
  "{written(plan.first)} then {written(second)}"
}

pub fn reward_of(plan: Plan) -> Text {
  turn = plan.turn else return "gain {plan.gain}"
  "turn {turn}, gain {plan.gain}"
}

// What's said in place of a reminder whose line no longer takes its leaf.
pub fn plan_is_off(reminder: Reminder) -> Text {
  "Your plan for {reminder.leaf.label()} is off: {written(reminder.line)} no longer takes it."
}

fn warning(taker: Str, threats: [Meeting], lost: [Leaf]) -> Text {
  open = leaves_in(threats.filter(meeting => not lost.has(meeting.leaf)))
  sealed = leaves_in(threats.filter(meeting => lost.has(meeting.leaf)))

  var sentences = List<Text>()
  if not open.is_empty() {
    sentences.push("{taker} will take {open} unless you cancel the wave.")
  }

  if not sealed.is_empty() {
    sentences.push("This stone can't stop {taker} taking {sealed}.")
  }

  sentences.join(" ")
}

pub const dead_end = "No line can solve it from here. Undo your last throw."

// What the player should be thinking about, given the meetings that are due.
pub fn prompt(record: Record, game: Game, meetings: [Meeting]) -> Text {
  side = game.thrower() else return "{verdict(record, game)}. {final_score(record, game)}"
  if record.mode is :puzzle(puzzle) { return "{puzzle.title}: {brief_of(puzzle)}" }
  whose = if record.is_you(side) { "Your" } else { "{record.name_of(side)}'s" }
  threats = meetings.filter(meeting => meeting.side != side)
  advice = if not threats.is_empty() {
    warning(record.name_of(side.other()), threats, unstoppable(game, side))
  } else if game.pond.turn < 2 {
    "Choose a line on the pond or with the buttons, and then press Throw."
  } else {
    "Try some lines. A leaf lights up when rings will meet under it strongly enough."
  }

  "{whose} turn. {advice}"
}

pub fn verdict(record: Record, game: Game) -> Text {
  if record.mode is :puzzle(puzzle) {
    return if puzzle.is_solved(game) { "Solved" } else { "Not quite" }
  }

  if game.leader() is some(side) { doing(record, side, "win") } else { "A draw" }
}

pub fn final_score(record: Record, game: Game) -> Text {
  Side.all.map(side => "{record.name_of(side)} {game.pond.score(side)}").join(", ") + "."
}
