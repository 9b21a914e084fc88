// A game is kept as its deal and its throws. All the rest is worked out by playing them again, so
// nothing that's saved can describe a pond that breaks the rules.
import json { Json }
import ./deal
import ./game { Game }
import ./pond { Leaf }
import ./puzzles { Puzzle }
import ./rivals { Rival }
import ./stones { Side, Throw }

// Against the computer, the person at the screen is always Gold.
pub type Mode = duel(Rival) | puzzle(Puzzle) | friends
pub Mode is Json

pub data Record { mode: Mode, seed: Int, throws: List<Throw> = [] }
pub Record is Json

// A turn has no throw once the stones have run out.
pub data Turn { before: Game, throw: Throw?, after: Game }

pub fn Turn.number(self) -> Int { @after.pond.turn }

pub fn Turn.leaves_won(self) -> List<Leaf> {
  @after.pond.leaves.filter(leaf => leaf.capture?.turn == @number())
}

pub fn Record.start(self) -> Game {
  if @mode is :puzzle(puzzle) { puzzle.start() } else { deal.duel(@seed) }
}

pub fn Record.is_you(self, side: Side) -> Bool { side == :gold and @mode != :friends }

pub fn Record.name_of(self, side: Side) -> Text {
  if @is_you(side) { return "You" }
  match @mode {
    :duel(rival) => rival.title
    :puzzle(_) => "Rival"
    :friends => if side == :gold { "Gold" } else { "Violet" }
  }
}

fn Record.is_persons_turn(self, game: Game) -> Bool {
  side = game.thrower() else return false
  match @mode {
    :duel(_) => side == :gold
    :puzzle(puzzle) => puzzle.given_throw(game) is none
    :friends => true
  }
}

// The computer's throw, if this turn is the computer's.
fn Record.reply(self, game: Game) -> Throw? {
  side = try game.thrower()
  match @mode {
    :duel(rival) if side == :violet => rival.choose(game, side, @seed)
    :puzzle(puzzle) => puzzle.given_throw(game)
    else => none
  }
}

// Every turn up to the next throw, or to the end of the game.
pub fn Record.turns(self) -> List<Turn> {
  var game = @start(), turns = List<Turn>()
  while not game.is_over() {
    var throw: Throw? = none
    if game.thrower() is not none { throw = @throws.get(turns.size) else break }
    after = game.played(throw)
    turns.push(Turn { before: game, throw, after })
    game = after
  }

  turns
}

pub fn Record.game(self) -> Game { @turns().last()?.after else @start() }

// Whether the person at the screen has beaten the computer, or solved the puzzle.
pub fn Record.is_won(self) -> Bool {
  game = @game()
  game.is_over() and match @mode {
    :duel(_) => game.leader() == :gold
    :puzzle(puzzle) => puzzle.is_solved(game)
    :friends => false
  }
}

// Adds any throws that the computer is due to make.
pub fn Record.answered(take self) -> Record {
  while @reply(@game()) is some(throw) { @throws.push(throw) }
  self
}

// Adds a person's throw, and the computer's answer to it.
pub fn Record.with_throw(self, throw: Throw) -> Record {
  if @game().thrower() is none { return self }
  Record { ..self, throws: @throws + [throw] }.answered()
}

// Takes back a person's last throw, along with any answer to it. It's none if they haven't thrown.
pub fn Record.undone(self) -> Record? {
  last = try @turns().find_last_where(turn => @is_persons_turn(turn.before))
  Record { ..self, throws: @throws[..last] }
}

// A good throw for whoever's turn it is. It's none if a puzzle can no longer be solved.
pub fn Record.hint(self) -> Throw? {
  game = @game()
  if @mode is :puzzle(puzzle) { return puzzle.way_on(game) }
  Rival.heron.choose(game, try game.thrower(), @seed)
}
