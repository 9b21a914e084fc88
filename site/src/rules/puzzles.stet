// Set positions, each of which teaches one idea. They're played by the same rules as a duel.
import json { Json }
import ./deal
import ./game { Game }
import ./grid { Cell, Column, Row }
import ./pond { Pond, Weight }
import ./rings { ring_life }
import ./stones { Side, Stride, Throw, all_throws }

// To solve one is to take at least `goal` leaves, and let the rival have none.
pub table Puzzle | title: Str        | goal: Int {
  meet           | "First meeting"   | 1
  cancel         | "Calm the water"  | 0
  pair           | "Two and two"     | 2
  tables         | "Turn the tables" | 2
  crosswind      | "Crosswind"       | 3
  harvest        | "Harvest"         | 6
}

pub Puzzle is Json

pub table brief_of(puzzle: Puzzle) -> Str {
  :meet      => "Your first stone's rings are on their way. Throw another, so that three rings reach the leaf on the same turn."
  :cancel    => "Your rival's rings are about to take both leaves. Cancel both waves with one stone."
  :pair      => "A red leaf needs four rings at once, which is two from each stone. Take both leaves."
  :tables    => "With one stone, stop both of your rival's meetings and take two leaves for yourself."
  :crosswind => "Take all three. Your rival will answer from square 8 with stride 3, and then from square 9 with stride 5."
  :harvest   => "Take all six leaves with three stones."
}

type Step = yours | given(Side, Throw)

fn given(side: Side, row: Row, stride: Stride) -> Step { :given(side, Throw { row, stride }) }

fn Puzzle.steps(self) -> List<Step> {
  match self {
    :meet => [given(:gold, 6, 4), :yours]
    :cancel => [given(:violet, 2, 4), given(:violet, 4, 3), :yours]
    :pair => [:yours, :yours]
    :tables => [given(:violet, 8, 4), given(:gold, 5, 5), given(:violet, 5, 4), :yours]
    :crosswind => [:yours, given(:violet, 7, 3), :yours, given(:violet, 8, 5)]
    :harvest => [:yours, :yours, :yours]
  }
}

fn green(column: Column, row: Row) -> (Cell, Weight) { (Cell { column, row }, 3) }
fn red(column: Column, row: Row) -> (Cell, Weight) { (Cell { column, row }, 4) }

fn Puzzle.leaves(self) -> List<(Cell, Weight)> {
  match self {
    :meet => [green(11, 5)]
    :cancel => [green(6, 7), green(9, 6)]
    :pair => [red(6, 5), red(7, 2)]
    :tables => [green(5, 2), green(7, 5), green(8, 2), green(10, 1)]
    :crosswind => [green(5, 4), green(8, 2), green(8, 4)]
    :harvest => [green(3, 1), green(3, 7), red(5, 4), green(5, 6), green(7, 3), green(9, 3)]
  }
}

pub fn Puzzle.start(self) -> Game {
  order = @steps().map(step => if step is :given(side, _) { side } else { Side.gold })
  Game(deal.named(@leaves()), order)
}

pub fn Puzzle.next(self) -> Puzzle? { Puzzle.all.get(Int(self) + 1) }

// This turn's throw, if the puzzle makes it.
pub fn Puzzle.given_throw(self, game: Game) -> Throw? {
  if @steps().get(game.pond.turn) is some(:given(_, throw)) { throw } else { none }
}

pub fn Puzzle.is_solved(self, game: Game) -> Bool {
  spec taken = game.pond.leaves.count(leaf => leaf.belongs_to(:gold))
  spec has_lost_one = any leaf in game.pond.leaves { leaf.belongs_to(:violet) }
  claim result == (game.is_over() and taken >= @goal and not has_lost_one)

  game.is_over() and @is_met_by(game.pond)
}

fn Puzzle.is_met_by(self, pond: Pond) -> Bool {
  pond.leaves_of(:gold).size >= @goal and pond.leaves_of(:violet).is_empty()
}

// A throw after which the puzzle can still be solved, if there is one.
pub fn Puzzle.way_on(self, game: Game) -> Throw? {
  all_throws().first_where(throw => @can_be_solved(game.played(throw)))
}

fn Puzzle.can_be_solved(self, game: Game) -> Bool {
  // With no stone left, the water only has to move on. Playing those turns would make a forecast on
  // each, to see if the game was over, and a hint tries thousands of endings.
  if game.pond.turn >= game.order.size { return @is_met_by(game.pond.after(ring_life)) }
  if game.is_over() { return @is_solved(game) }
  if @steps().get(game.pond.turn) == :yours { return @way_on(game) is not none }
  @can_be_solved(game.played(@given_throw(game)))
}
