// The computer's players. They judge a throw only by the forecast that the page would show for it.
import json { Json }
import random
import ./endings
import ./forecast { Outlook, forecast, forecast_comes_true }
import ./game { Game }
import ./pond { Leaf, Pond }
import ./stones { Side, Throw, all_throws }

// `lines` is how many of the 27 throws it thinks of.
pub table Rival | title: Str | lines: Int | expects_reply: Bool {
  duckling      | "Duckling" | 4          | false
  frog          | "Frog"     | 11         | false
  otter         | "Otter"    | 27         | false
  heron         | "Heron"    | 27         | true
}

pub Rival is Json

// A capture counts for more if it can't be cancelled, because it's due this turn or because there's
// no stone left to throw. Below, `last` is the turn of the game's last stone.
const sure_value = 5
const scheduled_value = 3

fn leaf_value(outlook: Outlook, turn: Int, last: Int) -> Int {
  capture = outlook.capture else return 0
  value = if capture.turn <= turn or turn >= last { sure_value } else { scheduled_value }
  capture.side.sign() * outlook.leaf.weight * value
}

// Waves that are nearly strong enough are the makings of a later meeting.
fn groundwork(outlook: Outlook) -> Int {
  if outlook.capture is not none { return 0 }
  outlook.swells.sum(swell => swell.net() * swell.net().abs())
}

// How good the forecast is for a side. Leaves come first, and groundwork breaks a tie. Cancelling
// the other side's meeting gains just as much as making one.
fn prospects(pond: Pond, side: Side, last: Int) -> (Int, Int) {
  claim result.0 == worth(pond, side, last)

  outlooks = forecast(pond)
  leaves = outlooks.sum(outlook => leaf_value(outlook, pond.turn + 1, last))
  (side.sign() * leaves, side.sign() * outlooks.sum(groundwork))
}

fn Rival.rating(self, game: Game, side: Side, throw: Throw) -> (Int, Int) {
  claim if self == :heron {
    spec after = game.played(throw)
    (every reply: Throw {
      result.0 <= worth(after.splashed(reply), side, game.order.size)
    })
      and any reply: Throw {
        result.0 == worth(after.splashed(reply), side, game.order.size)
      }
  } else {
    result.0 == worth(game.splashed(throw), side, game.order.size)
  }

  last = game.order.size
  if not @expects_reply { return prospects(game.splashed(throw), side, last) }
  next = game.played(throw)
  all_throws().map(reply => prospects(next.splashed(reply), side, last)).min()
    else panic("there are throws")
}

fn Rival.best_of(self, game: Game, side: Side, throws: [Throw]) -> Throw {
  require not throws.is_empty()
  claim throws.has(result)
  claim every throw in throws { @rating(game, side, throw) <= @rating(game, side, result) }

  throws.max_by(throw => @rating(game, side, throw)) else panic("there are throws")
}

// The same turn and seed always get the same lines, so Undo can't fish for a worse answer.
fn Rival.considered(self, turn: Int, seed: Int) -> List<Throw> {
  claim result.size == @lines and result.all_distinct(line => line)
  claim if self is :otter | :heron {
    every line: Throw { result.has(line) }
  }

  var rng = random.stream(seed, turn)
  lines = rng.sample(all_throws(), @lines)
  proof pigeonhole(lines, line => line, all_throws())
  lines
}

pub fn Rival.choose(self, game: Game, side: Side, seed: Int) -> Throw {
  spec lines = @considered(game.pond.turn, seed)
  spec last = game.order.size
  claim lines.has(result)
  claim every line in lines { @rating(game, side, line) <= @rating(game, side, result) }

  // It never passes over a line that would cancel one more meeting, or win one more leaf, at no
  // cost to any other leaf.
  claim if self != :heron {
    every line in lines {
      not outdoes(game.splashed(line), game.splashed(result), side, last)
    }
  }

  // The Heron may, but only if that line has a reply which leaves it no better off than any reply
  // to its own.
  claim if self == :heron {
    every line: Throw {
      any reply: Throw {
        every other: Throw {
          worth(game.played(line).splashed(reply), side, last)
            <= worth(game.played(result).splashed(other), side, last)
        }
      }
    }
  }

  // With the game's last stone, no line of its own would end in a better score.
  claim if self != :heron and game.pond.turn + 1 == last {
    every line in lines {
      final_lead(game.splashed(line), side) <= final_lead(game.splashed(result), side)
    }
  }

  throws = @considered(game.pond.turn, seed)
  best = @best_of(game, side, throws)
  prove every line in throws {
    if self != :heron {
      not outdoes(game.splashed(line), game.splashed(best), side, last)
    }
  } by {
    outdoing_is_worth_more(game.splashed(line), game.splashed(best), side, last)
  }

  prove if self == :heron {
    every line: Throw { @rating(game, side, line).0 <= @rating(game, side, best).0 }
  }

  prove every line in throws {
    if self != :heron and game.pond.turn + 1 == last {
      final_lead(game.splashed(line), side) <= final_lead(game.splashed(best), side)
    }
  } by {
    last_stone_decides_it(game.splashed(line), side, last)
    last_stone_decides_it(game.splashed(best), side, last)
  }

  best
}

// With either of the last two stones, if any line is sure of a final lead, so is the Heron's.
pub proof fn heron_plays_for_the_score(
  game: Game,
  side: Side,
  seed: Int,
  line: Throw,
  lead: Int,
  answer: Throw,
) {
  require game.order.size - 2 <= game.pond.turn < game.order.size
  require every reply: Throw { final_lead(game.played(line).splashed(reply), side) >= lead }

  // As with every claim, this is about calls that don't panic.
  require every first: Throw {
    every reply: Throw {
      game.played(first) returns _
        and game.played(first).splashed(reply) returns _
        and forecast(game.played(first).splashed(reply)) returns _
        and game.played(first).splashed(reply).after(6) returns _
    }
  }

  claim final_lead(game.played(Rival.heron.choose(game, side, seed)).splashed(answer), side) >= lead

  last = game.order.size
  chosen = Rival.heron.choose(game, side, seed)
  end = game.played(chosen).splashed(answer)
  last_stone_decides_it(end, side, last)
  prove every reply: Throw {
    worth(game.played(line).splashed(reply), side, last) >= sure_value * lead
  } by {
    last_stone_decides_it(game.played(line).splashed(reply), side, last)
  }

  prove worth(end, side, last) >= sure_value * lead
}

// The spec functions below say what a good line is. They look like the code above, and are kept
// apart from it on purpose, so that one slip can't change both.

// How many points a side ends up ahead by, if nobody throws again.
spec fn final_lead(pond: Pond, side: Side) -> Int {
  pond.after(6).score(side) - pond.after(6).score(side.other())
}

// How a leaf fares for a side, from worst to best: lost by the end of this turn, due to be lost,
// left afloat, due to be won, or won by the end of this turn.
spec fn leaf_grade(outlook: Outlook, side: Side, turn: Int, last: Int) -> Int {
  capture = outlook.capture else return 0
  if capture.side == side {
    if capture.turn <= turn or turn >= last { 2 } else { 1 }
  } else {
    if capture.turn <= turn or turn >= last { -2 } else { -1 }
  }
}

// Whether one pond's forecast is better than another's at some leaf, and worse at none.
spec fn outdoes(better: Pond, worse: Pond, side: Side, last: Int) -> Bool {
  (highs, lows, turn) = (forecast(better), forecast(worse), better.turn + 1)
  (every i in 0..highs.size {
    leaf_grade(highs[i], side, turn, last) >= leaf_grade(lows[i], side, turn, last)
  })
    and any i in 0..highs.size {
      leaf_grade(highs[i], side, turn, last) > leaf_grade(lows[i], side, turn, last)
    }
}

spec fn leaf_worth(outlook: Outlook, side: Side, turn: Int, last: Int) -> Int {
  outlook.leaf.weight * match leaf_grade(outlook, side, turn, last) {
    2 => sure_value
    1 => scheduled_value
    0 => 0
    -1 => -scheduled_value
    else => -sure_value
  }
}

// The leaves that the forecast gives a side, less those that it gives the other side.
spec fn worth(pond: Pond, side: Side, last: Int) -> Int {
  forecast(pond).sum(outlook => leaf_worth(outlook, side, pond.turn + 1, last))
}

proof fn outdoing_is_worth_more(better: Pond, worse: Pond, side: Side, last: Int) {
  require better.turn == worse.turn and better.leaves.size == worse.leaves.size
  require every i, leaf in better.leaves { leaf.weight == worse.leaves[i].weight }
  claim if outdoes(better, worse, side, last) {
    worth(better, side, last) > worth(worse, side, last)
  }
}

proof fn last_stone_decides_it(pond: Pond, side: Side, last: Int) {
  claim if pond.turn + 1 >= last {
    worth(pond, side, last) == sure_value * final_lead(pond, side)
  }

  if pond.turn + 1 < last { return }
  leaves = pond.after(6).leaves
  endings.turns_pass(pond, 6)
  prove every i, outlook in forecast(pond) {
    leaf_worth(outlook, side, pond.turn + 1, last) == sure_value * points(leaves[i], side)
  } by {
    forecast_comes_true(pond, i, 1)
  }

  prove worth(pond, side, last) == leaves.sum(leaf => sure_value * points(leaf, side))
}

// What a leaf adds to a side's lead.
spec fn points(leaf: Leaf, side: Side) -> Int {
  capture = leaf.capture else return 0
  if capture.side == side { leaf.weight } else { -leaf.weight }
}
