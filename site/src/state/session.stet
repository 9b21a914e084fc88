// The game that's being played, and what each change to it drops.
import ../rules/record { Mode }
import ../rules/stones { Side }
import ./aim
import ./hint
import ./look_ahead
import ./pick
import ./playback
import ./reminder
import ./saving
import ./wins

pub live record = saving.stored.answered()
live turns = @record.turns()

// The game as the screen has it, which is behind the record while a turn is being shown.
pub live game = match playback.beat {
  some(beat) => if beat.stage == :gathering { beat.turn.after } else { beat.turn.before }
  none => @turns.last()?.after else @record.start()
}

pub live turn_number = playback.beat?.turn.number() else (@game.pond.turn + 1)
pub live shown_turns = @turns.first_items(@game.pond.turn).list()
pub live is_finished = playback.beat is none and @game.is_over()
pub live is_under_way = @can_undo and not @game.is_over()

// The side that the person at the screen may throw for now.
pub live player: Side? = if playback.beat is none { @game.thrower() } else { none }

pub live can_undo = @record.undone() is not none
pub live can_throw = @player is not none and aim.chosen is not none

// A stone that's in the air has left its thrower's hand.
pub fn stones_left(side: Side) -> Int { (playback.beat?.turn.after else @game).stones_left(side) }

pub fn start(mode: Mode) {
  saving.save_new_game(mode)
  drop_turn_and_reminders()

  // A puzzle may open with some throws of its own.
  playback.show(@turns)
}

pub fn throw_stone() {
  throw = aim.chosen else return
  if not @can_throw or saving.catch_up() { return }
  played = @turns.size
  reminder.before_throwing(throw)
  saving.save(@record.with_throw(throw))
  drop_turn()
  playback.show(@turns[played..])
  if @record.is_won() { wins.add(@record.mode) }
}

pub fn undo() {
  if saving.catch_up() { return }
  earlier = @record.undone() else return
  saving.save(earlier)
  drop_turn_and_reminders()
}

// Every change to the game drops these, which belonged to the turn as it was. A throw in this tab
// drops nothing else.
fn drop_turn() {
  aim.clear()
  look_ahead.clear()
  pick.clear()
  hint.clear()
  playback.stop()
}

// A new game, an Undo or any change from another tab drops the reminders too. All of them keep the
// stride, the wins and the sound setting.
pub fn drop_turn_and_reminders() {
  drop_turn()
  reminder.clear()
}
