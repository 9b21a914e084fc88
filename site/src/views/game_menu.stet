// The dialog in which a new game is chosen.
import icons { Icon }
import widgets/dialog
import ../rules/puzzles { Puzzle }
import ../rules/record { Mode }
import ../rules/rivals { Rival }
import ../state/session
import ../state/wins

table character_of(rival: Rival) -> Str {
  :duckling => "Throws almost the first stone it finds."
  :frog     => "Spots some of your meetings."
  :otter    => "Tries every line, and loves to cancel."
  :heron    => "Has already thought of your reply."
}

fn goal_of(puzzle: Puzzle) -> Text {
  if puzzle.goal == 0 {
    "Lose no leaves."
  } else {
    "Take {puzzle.goal.with_noun("leaf", "leaves")}."
  }
}

pub view GameMenu(on.close) {
  fn choose(mode: Mode) {
    session.start(mode)
    on.close()
  }

  <dialog.Dialog aria-label="New game" on.close={on.close()}>
    <h2>"New game"</h2>
    if session.is_under_way {
      <p class="muted">"This will replace the game that you're playing."</p>
    }
    <h3>"Duel a rival"</h3>
    <div class="choices">
      for rival in Rival.all {
        <Choice
          mode={:duel(rival)}
          title={rival.title}
          detail={character_of(rival)}
          on.pick={choose(value)}
        />
      }
    </div>
    <h3>"Solve a puzzle"</h3>
    <div class="choices puzzles">
      for puzzle in Puzzle.all {
        <Choice
          mode={:puzzle(puzzle)}
          title={puzzle.title}
          detail={goal_of(puzzle)}
          on.pick={choose(value)}
        />
      }
    </div>
    <h3>"Play a friend"</h3>
    <Choice
      mode={:friends}
      title="Two players"
      detail="Take turns at this screen."
      on.pick={choose(value)}
    />
    <footer><button on.click={on.close()}>"Cancel"</button></footer>
  </dialog.Dialog>
}

view Choice(mode: Mode, title: Str, detail: Str, on.pick: Mode) {
  <button class="choice" on.click={on.pick(mode)}>
    <strong>
      {title}
      if wins.modes.has(mode) {
        <span class="badge success"><Icon name={icons.check}/>" Won"</span>
      }
    </strong>
    <small>{detail}</small>
  </button>
}
