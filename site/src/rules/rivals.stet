// The computer's players. They judge a throw only by the forecast that the page would show for it.
import json { Json }
import random
import ./forecast { Outlook, forecast }
import ./game { Game }
import ./pond { Pond }
import ./stones { Side, Throw, all_throws }

// `lines` is how many of the 27 throws it thinks of.
pub table Rival | title: Str | lines: Int | expects_reply: Bool {
  duckling      | "Duckling" | 4          | false
  frog          | "Frog"     | 11         | false
  otter         | "Otter"    | 27         | false
  heron         | "Heron"    | 27         | true
}

pub Rival is Json

// A leaf that falls this turn can't be cancelled, so it counts for more than one that's due later.
const sure_value = 5
const scheduled_value = 3

fn leaf_value(outlook: Outlook, turn: Int) -> Int {
  capture = outlook.capture else return 0
  value = if capture.turn <= turn { sure_value } else { scheduled_value }
  capture.side.sign() * outlook.leaf.weight * value
}

// Waves that are nearly strong enough are the makings of a later meeting.
fn groundwork(outlook: Outlook) -> Int {
  if outlook.capture is not none { return 0 }
  outlook.swells.sum(swell => swell.net() * swell.net().abs())
}

// How good the forecast is for a side. Leaves come first, and groundwork breaks a tie. Cancelling
// the other side's meeting gains just as much as making one.
fn prospects(pond: Pond, side: Side) -> (Int, Int) {
  outlooks = forecast(pond)
  leaves = outlooks.sum(outlook => leaf_value(outlook, pond.turn + 1))
  (side.sign() * leaves, side.sign() * outlooks.sum(groundwork))
}

fn Rival.rating(self, game: Game, side: Side, throw: Throw) -> (Int, Int) {
  if not @expects_reply { return prospects(game.splashed(throw), side) }
  next = game.played(throw)
  all_throws().map(reply => prospects(next.splashed(reply), side)).min()
    else panic("there are throws")
}

fn Rival.best_of(self, game: Game, side: Side, throws: [Throw]) -> Throw {
  require not throws.is_empty()
  claim throws.has(result)
  claim every throw in throws { @rating(game, side, throw) <= @rating(game, side, result) }

  throws.max_by(throw => @rating(game, side, throw)) else panic("there are throws")
}

// The same position and seed always get the same answer, so Undo can't fish for a worse one.
pub fn Rival.choose(self, game: Game, side: Side, seed: Int) -> Throw {
  var rng = random.stream(seed, game.pond.turn)
  @best_of(game, side, rng.sample(all_throws(), @lines))
}
