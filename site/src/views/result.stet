// The card that's shown over the pond when a game is over.
import ../rules/record { Mode }
import ../state/session
import ../words

// The main button's label, and the game that it starts.
live sequel: (Text, Mode) = match session.record.mode {
  :puzzle(puzzle) if not session.record.is_won() => ("Try again", :puzzle(puzzle))
  :puzzle(puzzle) => match puzzle.next() {
    some(next) => ("Next puzzle", :puzzle(next))
    none => ("Duel the Heron", :duel(:heron))
  }
  else => ("Play again", session.record.mode)
}

pub view Result(on.choose_game) {
  <div class="result {session.record.winner()?.name else "neutral"}">
    <h2>{words.verdict(session.record, session.game)}</h2>
    <p>{words.final_score(session.record, session.game)}</p>
    <div class="row">
      <button class="primary" autofocus on.click={session.start(@sequel.1)}>{@sequel.0}</button>
      <button on.click={on.choose_game()}>"Other games"</button>
    </div>
  </div>
}
