// A game is kept as its deal and its throws. All the rest is worked out by playing them again, so
// nothing that's saved can describe a pond that breaks the rules.
import json { Json }
import ./deal
import ./endings
import ./game { Game }
import ./pond { Leaf }
import ./puzzles { Puzzle }
import ./rivals { Rival }
import ./stones { Side, Throw }

// Against the computer, the person at the screen is always Gold.
pub type Mode = duel(Rival) | puzzle(Puzzle) | friends
pub Mode is Json

pub data Record { mode: Mode, seed: Int, throws: List<Throw> = [] }
pub Record is Json

// A turn has no throw once the stones have run out.
pub type Turn { pub readonly before: Game, pub readonly throw: Throw?, pub readonly after: Game }
  claim not @before.is_over() and (@throw is none) == (@before.thrower() is none)
  // The turn's stone lands, and then the water moves exactly once.
  claim @after.pond == @before.splashed(@throw).advanced() and @after.order == @before.order

pub fn Turn.number(self) -> Int { @after.pond.turn }

pub fn Turn.leaves_won(self) -> List<Leaf> {
  @after.pond.leaves.filter(leaf => leaf.capture?.turn == @number())
}

pub fn Record.start(self) -> Game {
  claim result.pond.turn == 0 and result.pond.rings.is_empty()
  claim every leaf in result.pond.leaves { leaf.capture is none }
  claim if @mode is not :puzzle(_) { result == deal.duel(@seed) }

  if @mode is :puzzle(puzzle) { puzzle.start() } else { deal.duel(@seed) }
}

pub fn Record.is_you(self, side: Side) -> Bool { side == :gold and @mode != :friends }

pub fn Record.name_of(self, side: Side) -> Text {
  if @is_you(side) { return "You" }
  match @mode {
    :duel(rival) => rival.title
    :puzzle(_) => "Rival"
    :friends => if side == :gold { "Gold" } else { "Violet" }
  }
}

fn Record.is_persons_turn(self, game: Game) -> Bool {
  claim if @mode is :duel(_) { result == (game.thrower() == :gold) }
  claim if @mode == :friends { result == (game.thrower() is not none) }

  side = game.thrower() else return false
  match @mode {
    :duel(_) => side == :gold
    :puzzle(puzzle) => puzzle.given_throw(game) is none
    :friends => true
  }
}

// The computer's throw, if this turn is the computer's.
fn Record.reply(self, game: Game) -> Throw? {
  claim (result is none) == (game.thrower() is none or @is_persons_turn(game))
  claim if @mode is :duel(rival) and result is some(throw) {
    throw == rival.choose(game, :violet, @seed)
  }

  side = try game.thrower()
  match @mode {
    :duel(rival) if side == :violet => rival.choose(game, side, @seed)
    :puzzle(puzzle) => puzzle.given_throw(game)
    else => none
  }
}

// Every turn up to the next throw, or to the end of the game.
pub fn Record.turns(self) -> List<Turn> {
  spec stones = @start().order.size
  spec reached = result.last()?.after else @start()

  // Each turn takes up where the last left off, with the next of the saved throws.
  claim every i, turn in result {
    turn.before == (if i == 0 { @start() } else { result[i - 1].after })
  }

  claim every i, turn in result { turn.number() == i + 1 }
  claim every i, turn in result {
    if i < stones { i < @throws.size and turn.throw == @throws[i] } else { turn.throw is none }
  }

  // It stops only at the game's end, or for a throw that hasn't been made yet.
  claim reached.is_over() or result.size == @throws.size < stones

  // No game outlasts the rings of its last stone.
  claim result.size <= stones + 5

  var game = @start(), turns = List<Turn>()
  while not game.is_over() {
    invariant game == (turns.last()?.after else @start())

    proof endings.ends_with_its_rings(game)
    var throw: Throw? = none
    if game.thrower() is not none { throw = @throws.get(turns.size) else break }
    after = game.played(throw)
    turns.push(Turn { before: game, throw, after })
    game = after
  }

  turns
}

pub fn Record.game(self) -> Game {
  spec now = @turns().size
  claim result.pond.turn == now and result.order == @start().order
  claim if now == 0 { result == @start() } else { result == @turns()[now - 1].after }
  claim result.thrower() is none or now == @throws.size

  @turns().last()?.after else @start()
}

// The side that has won. It's none until the end, for a draw, and for a puzzle that isn't solved.
pub fn Record.winner(self) -> Side? {
  spec pond = @game().pond
  claim every side: Side {
    (result == side)
      == if @mode is :puzzle(puzzle) {
        side == :gold and puzzle.is_solved(@game())
      } else {
        @game().is_over() and pond.score(side) > pond.score(side.other())
      }
  }

  game = @game()
  if not game.is_over() { return none }
  :puzzle(puzzle) = @mode else return game.leader()
  if puzzle.is_solved(game) { :gold } else { none }
}

// Whether the person at the screen has beaten the computer, or solved the puzzle.
pub fn Record.is_won(self) -> Bool {
  spec is_ahead = @game().pond.score(:gold) > @game().pond.score(:violet)
  claim if @mode is :puzzle(puzzle) {
    result == puzzle.is_solved(@game())
  } else {
    result == (@mode != :friends and @game().is_over() and is_ahead)
  }

  @mode != :friends and @winner() == :gold
}

// Whether this is the same game as an earlier one, with any new throws at the end.
pub spec fn Record.continues(self, earlier: Record) -> Bool {
  @mode == earlier.mode and @seed == earlier.seed and @throws.starts_with(earlier.throws)
}

// Adds any throws that the computer is due to make.
pub fn Record.answered(take self) -> Record {
  claim result.continues(old self)

  // Nobody is left waiting for the computer.
  claim result.reply(result.game()) is none

  claim if (old self).reply((old self).game()) is some(throw) {
    result.throws.get((old self).throws.size) == throw
  } else {
    result == old self
  }

  while @reply(@game()) is some(throw) { @throws.push(throw) }
  self
}

// Adds a person's throw, and the computer's answer to it.
pub fn Record.with_throw(self, throw: Throw) -> Record {
  claim result.continues(self)
  claim if @game().thrower() is none {
    result == self
  } else {
    result.throws.get(@game().pond.turn) == throw
  }

  claim if @mode == :friends { result.throws.size <= @throws.size + 1 }
  claim result.reply(result.game()) is none

  if @game().thrower() is none { return self }
  Record { ..self, throws: @throws + [throw] }.answered()
}

// Takes back a person's last throw, along with any answer to it. It's none if they haven't thrown.
pub fn Record.undone(self) -> Record? {
  claim (result is none) == every turn in @turns() { not @is_persons_turn(turn.before) }
  claim if result is some(earlier) {
    spec kept = earlier.throws.size
    @continues(earlier)
      and kept < @turns().size
      and every i in kept..@turns().size { @is_persons_turn(@turns()[i].before) == (i == kept) }
  }

  last = try @turns().find_last_where(turn => @is_persons_turn(turn.before))
  Record { ..self, throws: @throws[..last] }
}

// A good throw for whoever's turn it is. It's none if a puzzle can no longer be solved.
pub fn Record.hint(self) -> Throw? {
  // Outside a puzzle, it's the Heron's line, whoever the rival is.
  claim if @mode is not :puzzle(_) {
    if @game().thrower() is some(side) {
      result == Rival.heron.choose(@game(), side, @seed)
    } else {
      result is none
    }
  }

  game = @game()
  if @mode is :puzzle(puzzle) { return puzzle.way_on(game) }
  Rival.heron.choose(game, try game.thrower(), @seed)
}
