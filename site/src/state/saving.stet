// The saved game, which is the same in every tab.
import storage
import ../rules/record { Mode, Record }
import ./session

var first_seed = new_seed()

live slot = storage.slot(
  "game",
  Record { mode: :duel(:duckling), seed: @first_seed },
  on.outside_change: session.drop_turn_and_reminders(),
)

pub live stored = @slot.value

// The first deal is saved at once. A save that can't be read is left alone until someone plays.
task keep_first_deal {
  run while @slot.found is none and not @slot.is_unreadable

  @slot.set(@slot.value)
}

fn new_seed() -> Int { Random.below(1_000_000_000) }

pub fn save(next: Record) { @slot.set(next) }

pub fn save_new_game(mode: Mode) { save(Record { mode, seed: new_seed() }) }

// Takes up any save of another tab's that this one has missed, and says whether there was one.
pub fn catch_up() -> Bool {
  shown = copy @slot.value
  @slot.read_again()
  @slot.value != shown
}
