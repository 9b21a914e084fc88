// The ways to take or save one leaf, supposing that the other side throws nothing more. A leaf is
// named by its place in the pond's list.
import ./effects { effect_of, settled }
import ./game { Game }
import ./pond { Pond }
import ./stones { Side, Throw, all_throws }

// `turn` is when the leaf is taken, and is none for a save.
pub data Plan { key first: Throw, second: Throw?, turn: Int?, gain: Int }

// `due` is the turn on which the leaf will be this side's anyway.
pub data Plans { due: Int?, takes: List<Plan>, saves: List<Plan>, two_stone: List<Plan> }

pub fn Plans.is_empty(self) -> Bool {
  @takes.is_empty() and @saves.is_empty() and @two_stone.is_empty()
}

fn lead(pond: Pond, side: Side) -> Int { pond.score(side) - pond.score(side.other()) }

// The best plan has the lowest rank.
fn Plan.rank(self) -> (Int, Int, Int, Int, Int, Int) {
  (-@gain, @turn else 0, @first.row, @first.stride, @second?.row else 0, @second?.stride else 0)
}

// The plan that these lines are, if the ending that they lead to takes or saves the leaf. `idle` is
// the ending if nobody throws.
fn plan_of(first: Throw, second: Throw?, side: Side, leaf: Int, idle: Pond, ending: Pond) -> Plan? {
  turn: Int? = match try effect_of(side, idle.leaves[leaf].capture, ending.leaves[leaf].capture) {
    :takes(taken) => taken
    :saves => none
    :delays(_) => return none
  }

  Plan { first, second, turn, gain: lead(ending, side) - lead(idle, side) }
}

fn one_stone_plans(game: Game, side: Side, leaf: Int) -> List<Plan> {
  idle = settled(game.pond)
  all_throws()
    .filter_map(line => plan_of(line, none, side, leaf, idle, settled(game.splashed(line))))
    .sorted_by(plan => plan.rank())
}

// The best way to take the leaf with a second stone, once the other side has let its turn go by.
fn best_after(game: Game, side: Side, leaf: Int, first: Throw) -> Plan? {
  (idle, next) = (settled(game.pond), game.played(first).played(none))
  all_throws()
    .filter_map(second => plan_of(first, second, side, leaf, idle, settled(next.splashed(second))))
    .filter(plan => plan.turn is not none)
    .min_by(plan => plan.rank())
}

fn two_stone_plans(game: Game, side: Side, leaf: Int) -> List<Plan> {
  all_throws()
    .filter_map(first => best_after(game, side, leaf, first))
    .sorted_by(plan => plan.rank())
}

pub fn plans_for(game: Game, side: Side, leaf: Int) -> Plans {
  capture = settled(game.pond).leaves[leaf].capture
  due = if capture?.side == side { capture?.turn } else { none }
  singles = one_stone_plans(game, side, leaf)
  takes = singles.filter(plan => plan.turn is not none)
  needs_two = takes.is_empty() and due is none and game.stones_left(side) >= 2
  Plans {
    due,
    takes,
    saves: singles.filter(plan => plan.turn is none),
    two_stone: if needs_two { two_stone_plans(game, side, leaf) } else { [] },
  }
}
