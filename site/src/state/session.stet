// The game that's being played. It's saved after each throw, and is the same in every tab.
import storage
import ../rules/record { Record }
import ../rules/stones { Side }
import ./aim
import ./look_ahead
import ./playback

var first_seed = new_seed()

live saved = storage.slot(
  "game",
  Record { mode: :duel(:duckling), seed: @first_seed },
  on.outside_change: settle(),
)

pub live record = @saved.value.answered()
live turns = @record.turns()

// The game as the screen has it, which is behind the record while a turn is being shown.
pub live game = match playback.beat {
  some(beat) => if beat.stage == :gathering { beat.turn.after } else { beat.turn.before }
  none => @turns.last()?.after else @record.start()
}

// The side that the person at the screen may throw for now.
pub live player: Side? = if playback.beat is none { @game.thrower() } else { none }

pub live can_throw = @player is not none and aim.chosen is not none

// A stone that's in the air has left its thrower's hand.
pub fn stones_left(side: Side) -> Int { (playback.beat?.turn.after else @game).stones_left(side) }

fn new_seed() -> Int { Random.below(1_000_000_000) }

pub fn throw_stone() {
  throw = aim.chosen else return
  if not @can_throw { return }
  played = @turns.size
  replace_record(@record.with_throw(throw))
  playback.show(@turns[played..])
}

fn replace_record(next: Record) {
  @saved.set(next)
  settle()
}

// Drops whatever belonged to the game as it was.
fn settle() {
  aim.clear()
  look_ahead.clear()
  playback.stop()
}
