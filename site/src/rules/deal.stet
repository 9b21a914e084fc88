// The start of a duel.
import random
import ./game { Game }
import ./grid { Cell, distance }
import ./pond { Leaf, Weight }
import ./stones { Side }

pub const stones_each = 10

const pair_weights: List<Weight> = [4, 3, 3, 3, 3]

// There's no I, which would look like a 1 beside the leaf's weight.
const letters = "ABCDEFGHJK"

pub fn duel(seed: Int) -> Game {
  claim result.order.size == 20
  claim every i, side in result.order { (side == :gold) == (i % 2 == 0) }

  // Neither bank has a leaf that the other lacks.
  spec leaves = result.pond.leaves
  claim leaves.size == 10
  claim every leaf in leaves {
    any twin in leaves {
      twin.weight == leaf.weight and are_opposite(twin.cell, leaf.cell)
    }
  }

  Game(named(scatter(seed)), [Side.gold, Side.violet].repeat(stones_each))
}

spec fn are_opposite(a: Cell, b: Cell) -> Bool {
  a.column + b.column == grid.columns - 1 and a.row + b.row == grid.rows - 1
}

spec fn is_paired(fallen: [(Cell, Weight)]) -> Bool {
  every one in fallen {
    any twin in fallen { twin.1 == one.1 and are_opposite(twin.0, one.0) }
  }
}

// The leaves fall in opposite pairs, so that the pond looks the same from both banks.
fn scatter(seed: Int) -> List<(Cell, Weight)> {
  claim result.size == 10 and is_paired(result)

  var rng = random.new(seed)
  var free = grid.all_cells().filter(cell => {
    0 < cell.column < grid.columns - 1 and distance(cell, cell.opposite()) > 1
  })

  var fallen = List<(Cell, Weight)>()
  for weight in pair_weights {
    // Four pairs crowd out at most 72 of the 106 cells.
    cell = rng.choice(free) else panic("there's room for every pair")
    fallen.extend([(cell, weight), (cell.opposite(), weight)])
    free.retain(other => distance(other, cell) > 1 and distance(other, cell.opposite()) > 1)
  }

  fallen
}

// Letters the leaves from left to right.
pub fn named(fallen: [(Cell, Weight)]) -> List<Leaf> {
  claim is_permutation(result.map(leaf => (leaf.cell, leaf.weight)), fallen)

  var leaves = List<Leaf>()
  for i, (cell, weight) in fallen.sorted_by(((at, _)) => (at.column, at.row)) {
    leaves.push(Leaf { name: letters[i..i + 1], cell, weight })
  }

  leaves
}
