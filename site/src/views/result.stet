// The card that's shown over the pond when a game is over.
import ../state/session
import ../words

pub view Result(on.choose_game) {
  <div class="result {(session.game.leader() else :gold).name}">
    <h2>{words.verdict(session.record, session.game)}</h2>
    <p>{words.final_score(session.record, session.game)}</p>
    <div class="row">
      <button class="primary" autofocus on.click={session.start(session.record.mode)}>
        "Play again"
      </button>
      <button on.click={on.choose_game()}>"Other games"</button>
    </div>
  </div>
}
