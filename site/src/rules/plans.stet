// The ways to take or save one leaf, supposing that the other side throws nothing more. `place` is
// where that leaf is in the pond's list.
import ./effects { effect_of, settled }
import ./game { Game }
import ./pond { Capture, Pond }
import ./stones { Side, Throw, all_throws }

// `turn` is when the leaf is taken, and is none for a save.
pub data Plan { key first: Throw, second: Throw?, turn: Int?, gain: Int }

// `due` is the turn on which the leaf will be this side's anyway.
pub data Plans { due: Int?, takes: List<Plan>, saves: List<Plan>, two_stone: List<Plan> }

pub fn Plans.is_empty(self) -> Bool {
  @takes.is_empty() and @saves.is_empty() and @two_stone.is_empty()
}

fn lead(pond: Pond, side: Side) -> Int { pond.score(side) - pond.score(side.other()) }

// The best plan has the lowest rank.
fn Plan.rank(self) -> (Int, Int, Int, Int, Int, Int) {
  (-@gain, @turn else 0, @first.row, @first.stride, @second?.row else 0, @second?.stride else 0)
}

// The plan that these lines are, if the ending that they lead to takes or saves the leaf. `idle` is
// the ending if nobody throws.
fn plan_of(
  first: Throw,
  second: Throw?,
  side: Side,
  place: Int,
  idle: Pond,
  ending: Pond,
) -> Plan? {
  turn: Int? = match try effect_of(side, idle.leaves[place].capture, ending.leaves[place].capture) {
    :takes(taken) => taken
    :saves => none
    :delays(_) => return none
  }

  Plan { first, second, turn, gain: lead(ending, side) - lead(idle, side) }
}

fn ranked(plans: [Plan]) -> List<Plan> {
  proved require plans.all_distinct(plan => plan.first)
  claim is_permutation(result, plans) and is_ranked(result)

  plans.sorted_by(plan => plan.rank())
}

fn one_stone_plans(game: Game, side: Side, place: Int) -> List<Plan> {
  require 0 <= place < game.pond.leaves.size
  claim every plan in result { plan.second is none and comes_true(game, side, place, plan) }
  claim every line: Throw {
    result.any(plan => plan.first == line and plan.turn is not none)
      == takes(game, side, place, line, none)
  }

  claim every line: Throw {
    result.any(plan => plan.first == line and plan.turn is none) == saves(game, side, place, line)
  }

  claim result.all_distinct(plan => plan.first)

  idle = settled(game.pond)
  found =
    all_throws().map(line => plan_of(line, none, side, place, idle, settled(game.splashed(line))))
  proof firsts_differ(found, all_throws())
  found.filter_map(plan => plan)
}

// This line as a plan of one stone, if it takes the leaf.
pub fn take_by(game: Game, side: Side, place: Int, line: Throw) -> Plan? {
  require 0 <= place < game.pond.leaves.size
  claim (result is not none) == takes(game, side, place, line, none)
  claim if result is some(plan) {
    plan.first == line
      and plan.second is none
      and plan.turn is not none
      and comes_true(game, side, place, plan)
  }

  one_stone_plans(game, side, place)
    .first_where(plan => plan.first == line and plan.turn is not none)
}

// The best way to take the leaf with a second stone, once the other side has let its turn go by.
fn best_after(game: Game, side: Side, place: Int, first: Throw) -> Plan? {
  require 0 <= place < game.pond.leaves.size
  claim if result is some(plan) {
    plan.first == first
      and plan.second is not none
      and plan.turn is not none
      and comes_true(game, side, place, plan)
  }

  claim every second: Throw {
    if takes(game, side, place, first, second) {
      result is some(plan) and is_as_good_as(game, side, place, plan, second)
    }
  }

  (idle, next) = (settled(game.pond), game.played(first).played(none))
  all_throws()
    .filter_map(second => plan_of(first, second, side, place, idle, settled(next.splashed(second))))
    .filter(plan => plan.turn is not none)
    .min_by(plan => plan.rank())
}

fn two_stone_plans(game: Game, side: Side, place: Int) -> List<Plan> {
  require 0 <= place < game.pond.leaves.size
  claim every plan in result {
    plan.second is not none and plan.turn is not none and comes_true(game, side, place, plan)
  }

  claim every first: Throw {
    every second: Throw {
      if takes(game, side, place, first, second) {
        any plan in result {
          plan.first == first and is_as_good_as(game, side, place, plan, second)
        }
      }
    }
  }

  claim result.all_distinct(plan => plan.first)

  found = all_throws().map(first => best_after(game, side, place, first))
  proof firsts_differ(found, all_throws())
  found.filter_map(plan => plan)
}

pub fn plans_for(game: Game, side: Side, place: Int) -> Plans {
  require 0 <= place < game.pond.leaves.size

  spec was = capture_at(game.pond.after(6), place)
  claim result.due == (if was?.side == side { was?.turn } else { none })

  // Every plan comes true, and is in the right group.
  claim every plan in result.takes {
    comes_true(game, side, place, plan) and plan.second is none and plan.turn is not none
  }

  claim every plan in result.saves {
    comes_true(game, side, place, plan) and plan.second is none and plan.turn is none
  }

  claim every plan in result.two_stone {
    comes_true(game, side, place, plan) and plan.second is not none and plan.turn is not none
  }

  // A line is listed just when it takes the leaf, or saves it.
  claim every line: Throw {
    result.takes.any(plan => plan.first == line) == takes(game, side, place, line, none)
  }

  claim every line: Throw {
    result.saves.any(plan => plan.first == line) == saves(game, side, place, line)
  }

  // Two stones are offered just when they're needed and in hand, and no second line is better.
  spec wants_two = result.takes.is_empty() and result.due is none and game.stones_left(side) >= 2
  claim wants_two or result.two_stone.is_empty()
  claim every first: Throw {
    every second: Throw {
      if wants_two and takes(game, side, place, first, second) {
        any plan in result.two_stone {
          plan.first == first and is_as_good_as(game, side, place, plan, second)
        }
      }
    }
  }

  claim is_ranked(result.takes) and is_ranked(result.saves) and is_ranked(result.two_stone)

  capture = settled(game.pond).leaves[place].capture
  due = if capture?.side == side { capture?.turn } else { none }
  singles = one_stone_plans(game, side, place)
  takes = ranked(singles.filter(plan => plan.turn is not none))
  needs_two = takes.is_empty() and due is none and game.stones_left(side) >= 2
  Plans {
    due,
    takes,
    saves: ranked(singles.filter(plan => plan.turn is none)),
    two_stone: if needs_two { ranked(two_stone_plans(game, side, place)) } else { [] },
  }
}

// The spec functions below say what a plan means. They look like the code above, and are kept apart
// from it on purpose, so that one slip can't change both.

// The pond in the end, if these lines are thrown and nobody else throws.
spec fn outcome(game: Game, first: Throw, second: Throw?) -> Pond {
  if second is none {
    game.splashed(first).after(6)
  } else {
    game.played(first).played(none).splashed(second).after(6)
  }
}

spec fn capture_at(pond: Pond, place: Int) -> Capture? { pond.leaves.get(place)?.capture }

spec fn gain_of(game: Game, side: Side, first: Throw, second: Throw?) -> Int {
  (end, idle) = (outcome(game, first, second), game.pond.after(6))
  (end.score(side) - end.score(side.other())) - (idle.score(side) - idle.score(side.other()))
}

pub spec fn takes(game: Game, side: Side, place: Int, first: Throw, second: Throw?) -> Bool {
  was = capture_at(game.pond.after(6), place)
  capture_at(outcome(game, first, second), place) is some(now)
    and now.side == side
    and not (was is some(due) and due.side == side and due.turn <= now.turn)
}

spec fn saves(game: Game, side: Side, place: Int, line: Throw) -> Bool {
  capture_at(game.pond.after(6), place)?.side == side.other()
    and capture_at(outcome(game, line, none), place) is none
}

// The leaf is taken on the plan's turn, or is left afloat if it has none, for the plan's gain.
pub spec fn comes_true(game: Game, side: Side, place: Int, plan: Plan) -> Bool {
  capture = capture_at(outcome(game, plan.first, plan.second), place)
  capture?.turn == plan.turn
    and capture?.side != side.other()
    and plan.gain == gain_of(game, side, plan.first, plan.second)
}

// Whether a plan's own second line is at least as good as this one.
spec fn is_as_good_as(game: Game, side: Side, place: Int, plan: Plan, second: Throw) -> Bool {
  gain = gain_of(game, side, plan.first, second)
  plan.second is some(own)
    and plan.turn is some(turn)
    and capture_at(outcome(game, plan.first, second), place) is some(other)
    and (-plan.gain, turn, own.row, own.stride) <= (-gain, other.turn, second.row, second.stride)
}

// Best first, and with no first line twice.
spec fn is_ranked(group: [Plan]) -> Bool {
  group.all_distinct(plan => plan.first) and every i in 1..group.size {
    (a, b) = (group[i - 1], group[i])
    (-a.gain, a.turn else 0, a.first.row, a.first.stride)
      <= (-b.gain, b.turn else 0, b.first.row, b.first.stride)
  }
}

// Where the sides take turns, as in a duel, a two-stone plan never counts on a stone that's the
// other side's, or that its player doesn't have.
pub proof fn second_stone_is_yours(game: Game, side: Side, first: Throw) {
  require every i, thrower in game.order { (thrower == :gold) == (i % 2 == 0) }
  require game.thrower() == side and game.stones_left(side) >= 2

  spec next = game.played(first).played(none)
  claim next.is_over() or next.thrower() == side
}

proof fn firsts_differ(found: [Plan?], lines: [Throw]) {
  require found.size == lines.size and lines.all_distinct(line => line)
  require every i, maybe in found {
    if maybe is some(plan) { plan.first == lines[i] }
  }

  claim found.filter_map(plan => plan).all_distinct(plan => plan.first)

  if found.size > 0 {
    firsts_differ(found[..found.size - 1], lines[..found.size - 1])
  }
}
