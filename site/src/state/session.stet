// The game that's being played. It's saved after each throw, and is the same in every tab.
import storage
import ../rules/record { Mode, Record }
import ../rules/reminders { Reminder, after_throw }
import ../rules/stones { Side }
import ./aim
import ./look_ahead
import ./pick
import ./playback

var first_seed = new_seed()

live saved = storage.slot(
  "game",
  Record { mode: :duel(:duckling), seed: @first_seed },
  on.outside_change: settle(),
)

// The first deal is saved at once. A save that can't be read is left alone until someone plays.
task keep_first_deal {
  run while @saved.found is none and not @saved.is_unreadable

  @saved.set(@saved.value)
}

live saved_wins = storage.slot("wins", List<Mode>())

pub live wins = @saved_wins.value
pub live record = @saved.value.answered()
live turns = @record.turns()

// The game as the screen has it, which is behind the record while a turn is being shown.
pub live game = match playback.beat {
  some(beat) => if beat.stage == :gathering { beat.turn.after } else { beat.turn.before }
  none => @turns.last()?.after else @record.start()
}

pub live turn_number = playback.beat?.turn.number() else (@game.pond.turn + 1)
pub live shown_turns = @turns.first_items(@game.pond.turn).list()
pub live is_finished = playback.beat is none and @game.is_over()
pub live is_under_way = @can_undo and not @game.is_over()

// The side that the person at the screen may throw for now.
pub live player: Side? = if playback.beat is none { @game.thrower() } else { none }

// These aren't saved, so they're this tab's alone.
var reminders = List<Reminder>()

pub live reminder: Reminder? = if @player is none {
  none
} else {
  @reminders.first_where(it => it.is_due(@record))
}

// Whether Hint has found that the puzzle can't be solved from this position.
pub var is_dead_end = false

pub live can_undo = @record.undone() is not none
pub live can_throw = @player is not none and aim.chosen is not none

// The first puzzle starts with no warning, so it's offered only while there's no throw to lose.
pub live offers_lesson =
  @record.mode is not :puzzle(_) and @record.throws.is_empty() and @wins.is_empty()

// A stone that's in the air has left its thrower's hand.
pub fn stones_left(side: Side) -> Int { (playback.beat?.turn.after else @game).stones_left(side) }

fn new_seed() -> Int { Random.below(1_000_000_000) }

pub fn start(mode: Mode) {
  replace_record(Record { mode, seed: new_seed() })

  // A puzzle may open with some throws of its own.
  playback.show(@turns)
}

pub fn start_lesson() {
  if not catch_up() { start(:puzzle(:meet)) }
}

pub fn throw_stone() {
  throw = aim.chosen else return
  if not @can_throw or catch_up() { return }
  played = @turns.size
  kept = after_throw(@reminders, @record, pick.leaf, throw)
  replace_record(@record.with_throw(throw))

  // A throw in this tab is the only change to the game that a reminder outlasts.
  @reminders = kept
  playback.show(@turns[played..])
  if @record.is_won() { note_win(@record.mode) }
}

pub fn undo() {
  if catch_up() { return }
  if @record.undone() is some(earlier) { replace_record(earlier) }
}

pub fn hint() {
  if @record.hint() is some(throw) { aim.choose(throw) } else { @is_dead_end = true }
}

// Takes up any save of another tab's that this one has missed, and says whether there was one.
fn catch_up() -> Bool {
  shown = copy @saved.value
  @saved.read_again()
  @saved.value != shown
}

fn note_win(mode: Mode) {
  @saved_wins.change(it => if not it.has(mode) { it.push(mode) })
}

fn replace_record(next: Record) {
  @saved.set(next)
  settle()
}

// Drops whatever belonged to the game as it was.
fn settle() {
  aim.clear()
  look_ahead.clear()
  pick.clear()
  @reminders = []
  @is_dead_end = false
  playback.stop()
}
