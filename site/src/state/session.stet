// The game that's being played. It's saved after each throw, and is the same in every tab.
import storage
import ../rules/record { Record }
import ./aim

var first_seed = new_seed()

live saved = storage.slot("game", Record { seed: @first_seed }, on.outside_change: aim.clear())

pub live record = @saved.value
pub live game = @record.game()

// The side that the person at the screen may throw for now.
pub live player = @game.thrower()

pub live can_throw = @player is not none and aim.chosen is not none

fn new_seed() -> Int { Random.below(1_000_000_000) }

pub fn throw_stone() {
  throw = aim.chosen else return
  if not @can_throw { return }
  @saved.set(@record.with_throw(throw))
  aim.clear()
}
