// What one more stone would do to each leaf, if nobody threw after it.
import ./endings
import ./forecast { forecast, forecast_comes_true }
import ./game { Game }
import ./pond { Capture, Leaf, Pond }
import ./rings { ring_life }
import ./stones { Side, Throw, all_throws }

pub type Effect = takes(turn: Int) | saves | delays(turn: Int)

// The pond once its rings have done all that they will. That's cheaper to find than a forecast.
pub fn settled(pond: Pond) -> Pond { pond.after(ring_life) }

// Its captures are just the forecast's, and no more waiting would change them.
pub proof fn settled_for_good(pond: Pond, index: Int, turns: Int) {
  require 0 <= index < pond.leaves.size and turns >= 6
  claim settled(pond).leaves[index].capture == forecast(pond)[index].capture
  claim settled(pond).leaves[index] == pond.after(turns).leaves[index]

  forecast_comes_true(pond, index, 1)
  if turns > 6 {
    settled_for_good(pond, index, turns - 1)
    endings.turns_pass(pond, turns)

    // Every ring has faded by now.
    prove pond.after(turns).rings.is_empty()
  }
}

// What a side has done to a leaf, given who was to get it before and who is to get it after.
pub fn effect_of(side: Side, before: Capture?, after: Capture?) -> Effect? {
  spec was_lost = before?.side == side.other()
  claim every turn: Int {
    spec was_as_soon = before is some(due) and due.side == side and due.turn <= turn
    (result == :takes(turn)) == (after == Capture { side, turn } and not was_as_soon)
  }

  claim (result == :saves) == (was_lost and after is none)
  claim every turn: Int {
    spec was_sooner = before is some(due) and due.turn < turn
    (result == :delays(turn))
      == (was_lost and was_sooner and after == Capture { side: side.other(), turn })
  }

  match (before, after) {
    (some(was), some(now)) if was.side == now.side => if now.side == side {
      if now.turn < was.turn { :takes(now.turn) } else { none }
    } else {
      if now.turn > was.turn { :delays(now.turn) } else { none }
    }
    (_, some(now)) if now.side == side => :takes(now.turn)
    (some(was), none) if was.side != side => :saves
    else => none
  }
}

// Each leaf that this turn's stone would make a difference to, in order of their names.
pub fn effects(game: Game, side: Side, line: Throw) -> List<(Leaf, Effect)> {
  claim every found: (Leaf, Effect) {
    result.has(found) == any i, leaf in game.pond.leaves {
      spec was = game.pond.after(6).leaves[i].capture
      spec now = game.splashed(line).after(6).leaves[i].capture
      found.0 == leaf and effect_of(side, was, now) == found.1
    }
  }

  claim every i in 1..result.size { result[i - 1].0.name <= result[i].0.name }

  (before, after) = (settled(game.pond), settled(game.splashed(line)))
  each_leaf = List.filled_by(game.pond.leaves.size, i => {
    (game.pond.leaves[i], effect_of(side, before.leaves[i].capture, after.leaves[i].capture))
  })

  each_leaf
    .filter_map(((leaf, effect)) => (leaf, try effect))
    .sorted_by(((leaf, _)) => leaf.name[..])
}

// The leaves that the other side will get, whichever line this turn's stone takes.
pub fn unstoppable(game: Game, side: Side) -> List<Leaf> {
  claim every leaf: Leaf {
    result.has(leaf) == any i, lost in game.pond.leaves {
      lost == leaf and every line: Throw {
        game.splashed(line).after(6).leaves[i].belongs_to(side.other())
      }
    }
  }

  endings = all_throws().map(line => settled(game.splashed(line)))
  List
    .filled_by(game.pond.leaves.size, i => i)
    .filter(i => endings.all(ending => ending.leaves[i].capture?.side == side.other()))
    .map(i => game.pond.leaves[i])
}
