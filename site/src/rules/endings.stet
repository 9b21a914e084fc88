// The proof that a game ends just when it should: not while a capture is due, and no later.
import ./forecast {
  Outlook, fading_rings_lift_nothing, forecast, forecast_comes_true, no_surprise, schedule,
}
import ./game { Game }
import ./pond { Leaf, Pond }

// However long the water went on moving after a game's end, no leaf would be taken.
pub proof fn no_capture_is_lost(game: Game, turns: Int) {
  claim if game.is_over() { game.pond.after(turns).leaves == game.pond.leaves }

  pond = game.pond
  turns_pass(pond, turns)
  if turns > 6 {
    no_capture_is_lost(game, turns - 1)

    // Every ring has faded by now, so the forecast looked far enough.
    prove pond.after(turns).rings.is_empty()
  } else if turns > 0 and game.is_over() and pond.leaves.any(leaf => leaf.is_afloat()) {
    prove every i, leaf in pond.leaves { pond.after(turns).leaves[i] == leaf } by {
      no_surprise(pond, i, turns)
    }
  }
}

// A game goes on just while a leaf is afloat, and there's a stone to throw or a capture to come.
pub proof fn ends_on_time(game: Game) {
  spec has_leaf = any leaf in game.pond.leaves { leaf.capture is none }
  spec has_stone = game.stones_left(:gold) + game.stones_left(:violet) > 0
  spec is_capture_due = game.pond.after(6).leaves != game.pond.leaves
  claim game.is_over() == not (has_leaf and (has_stone or is_capture_due))

  pond = game.pond
  turns_pass(pond, 6)
  empty_schedule(forecast(pond))
  prove every i, outlook in forecast(pond) {
    outlook.capture == pond.after(6).leaves[i].capture
  } by {
    forecast_comes_true(pond, i, 1)
  }
}

// The last stone's rings count on its own turn and on five more, and then the game is over.
pub proof fn ends_with_its_rings(game: Game) {
  claim if game.pond.turn >= game.order.size + 5 { game.is_over() }

  if game.pond.turn >= game.order.size + 5 { fading_rings_lift_nothing(game.pond) }
}

proof fn empty_schedule(outlooks: [Outlook]) {
  spec has_nothing_due = every outlook in outlooks {
    outlook.leaf.capture is not none or outlook.capture is none
  }

  claim schedule(outlooks).is_empty() == has_nothing_due
}

pub proof fn turns_pass(pond: Pond, turns: Int) {
  spec later = pond.after(turns)
  claim every ring in later.rings { ring.radius >= turns }
  claim later.leaves.size == pond.leaves.size
  claim every i, leaf in pond.leaves {
    later.leaves[i] == Leaf { ..leaf, capture: later.leaves[i].capture }
      and (leaf.capture is none or later.leaves[i] == leaf)
  }

  if turns > 0 { turns_pass(pond, turns - 1) }
}
