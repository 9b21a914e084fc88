// The computer's players. They judge a throw only by the forecast that the page would show for it.
import json { Json }
import random
import ./forecast { Outlook, forecast }
import ./game { Game }
import ./pond { Pond }
import ./stones { Side, Throw, all_throws }

// `lines` is how many of the 27 throws it thinks of.
pub table Rival | title: Str | lines: Int | expects_reply: Bool {
  duckling      | "Duckling" | 4          | false
  frog          | "Frog"     | 11         | false
  otter         | "Otter"    | 27         | false
  heron         | "Heron"    | 27         | true
}

pub Rival is Json

// A leaf that falls this turn can't be cancelled, so it counts for more than one that's due later.
const sure_value = 5
const scheduled_value = 3

fn leaf_value(outlook: Outlook, turn: Int) -> Int {
  capture = outlook.capture else return 0
  value = if capture.turn <= turn { sure_value } else { scheduled_value }
  capture.side.sign() * outlook.leaf.weight * value
}

// Waves that are nearly strong enough are the makings of a later meeting.
fn groundwork(outlook: Outlook) -> Int {
  if outlook.capture is not none { return 0 }
  outlook.swells.sum(swell => swell.net() * swell.net().abs())
}

// How good the forecast is for a side. Leaves come first, and groundwork breaks a tie. Cancelling
// the other side's meeting gains just as much as making one.
fn prospects(pond: Pond, side: Side) -> (Int, Int) {
  claim result.0 == worth(pond, side)

  outlooks = forecast(pond)
  leaves = outlooks.sum(outlook => leaf_value(outlook, pond.turn + 1))
  (side.sign() * leaves, side.sign() * outlooks.sum(groundwork))
}

fn Rival.rating(self, game: Game, side: Side, throw: Throw) -> (Int, Int) {
  claim if self == :heron {
    spec after = game.played(throw)
    (every reply: Throw { result.0 <= worth(after.splashed(reply), side) })
      and any reply: Throw { result.0 == worth(after.splashed(reply), side) }
  } else {
    result.0 == worth(game.splashed(throw), side)
  }

  if not @expects_reply { return prospects(game.splashed(throw), side) }
  next = game.played(throw)
  all_throws().map(reply => prospects(next.splashed(reply), side)).min()
    else panic("there are throws")
}

fn Rival.best_of(self, game: Game, side: Side, throws: [Throw]) -> Throw {
  require not throws.is_empty()
  claim throws.has(result)
  claim every throw in throws { @rating(game, side, throw) <= @rating(game, side, result) }

  throws.max_by(throw => @rating(game, side, throw)) else panic("there are throws")
}

// The same turn and seed always get the same lines, so Undo can't fish for a worse answer.
fn Rival.considered(self, turn: Int, seed: Int) -> List<Throw> {
  claim result.size == @lines and result.all_distinct(line => line)
  claim if self is :otter | :heron {
    every line: Throw { result.has(line) }
  }

  var rng = random.stream(seed, turn)
  lines = rng.sample(all_throws(), @lines)
  proof pigeonhole(lines, line => line, all_throws())
  lines
}

pub fn Rival.choose(self, game: Game, side: Side, seed: Int) -> Throw {
  spec lines = @considered(game.pond.turn, seed)
  claim lines.has(result)
  claim every line in lines { @rating(game, side, line) <= @rating(game, side, result) }

  // It never passes over a line that would cancel one more meeting, or win one more leaf, at no
  // cost to any other leaf.
  claim if self != :heron {
    every line in lines {
      not outdoes(game.splashed(line), game.splashed(result), side)
    }
  }

  // The Heron may, but only if that line has a reply which leaves it no better off than any reply
  // to its own.
  claim if self == :heron {
    every line: Throw {
      any reply: Throw {
        every other: Throw {
          worth(game.played(line).splashed(reply), side)
            <= worth(game.played(result).splashed(other), side)
        }
      }
    }
  }

  // With the game's last stone, no line of its own would end in a better score.
  claim if game.pond.turn + 1 == game.order.size {
    every line in lines {
      final_lead(game.splashed(line), side) <= final_lead(game.splashed(result), side)
    }
  }

  // With the stone before that, the Heron makes as sure of a good score as any line could.
  claim if self == :heron and game.pond.turn + 2 == game.order.size {
    every line: Throw {
      any reply: Throw {
        every other: Throw {
          final_lead(game.played(line).splashed(reply), side)
            <= final_lead(game.played(result).splashed(other), side)
        }
      }
    }
  }

  throws = @considered(game.pond.turn, seed)
  best = @best_of(game, side, throws)
  prove every line in throws {
    if self != :heron { not outdoes(game.splashed(line), game.splashed(best), side) }
  } by {
    outdoing_is_worth_more(game.splashed(line), game.splashed(best), side)
  }

  prove if self == :heron {
    every line: Throw { @rating(game, side, line).0 <= @rating(game, side, best).0 }
  }

  best
}

// How many points a side ends up ahead by, if nobody throws again.
spec fn final_lead(pond: Pond, side: Side) -> Int {
  pond.after(6).score(side) - pond.after(6).score(side.other())
}

// How a leaf fares for a side, from worst to best: lost by the end of this turn, due to be lost,
// left afloat, due to be won, or won by the end of this turn.
spec fn fate(outlook: Outlook, side: Side, turn: Int) -> Int {
  capture = outlook.capture else return 0
  if capture.side == side {
    if capture.turn <= turn { 2 } else { 1 }
  } else {
    if capture.turn <= turn { -2 } else { -1 }
  }
}

// Whether one pond's forecast is better than another's at some leaf, and worse at none.
spec fn outdoes(better: Pond, worse: Pond, side: Side) -> Bool {
  (highs, lows, turn) = (forecast(better), forecast(worse), better.turn + 1)
  (every i in 0..highs.size { fate(highs[i], side, turn) >= fate(lows[i], side, turn) })
    and any i in 0..highs.size { fate(highs[i], side, turn) > fate(lows[i], side, turn) }
}

spec fn leaf_worth(outlook: Outlook, side: Side, turn: Int) -> Int {
  outlook.leaf.weight * match fate(outlook, side, turn) {
    2 => sure_value
    1 => scheduled_value
    0 => 0
    -1 => -scheduled_value
    else => -sure_value
  }
}

// The leaves that the forecast gives a side, less those that it gives the other side.
spec fn worth(pond: Pond, side: Side) -> Int {
  forecast(pond).sum(outlook => leaf_worth(outlook, side, pond.turn + 1))
}

proof fn outdoing_is_worth_more(better: Pond, worse: Pond, side: Side) {
  require better.turn == worse.turn and better.leaves.size == worse.leaves.size
  require every i, leaf in better.leaves { leaf.weight == worse.leaves[i].weight }
  claim if outdoes(better, worse, side) { worth(better, side) > worth(worse, side) }
}
