// The dialog in which a new game is chosen.
import icons { Icon }
import widgets/dialog
import ../rules/record { Mode }
import ../rules/rivals { Rival }
import ../state/session

table character_of(rival: Rival) -> Str {
  :duckling => "Throws almost the first stone it finds."
  :frog     => "Spots some of your meetings."
  :otter    => "Tries every line, and loves to cancel."
  :heron    => "Has already thought of your reply."
}

pub view GameMenu(on.close) {
  fn choose(mode: Mode) {
    session.start(mode)
    on.close()
  }

  <dialog.Dialog aria-label="New game" on.close={on.close()}>
    <h2>"New game"</h2>
    if session.is_under_way {
      <p class="muted">"This will replace the game that you're playing."</p>
    }
    <h3>"Duel a rival"</h3>
    <div class="choices">
      for rival in Rival.all {
        <Choice
          mode={:duel(rival)}
          title={rival.title}
          detail={character_of(rival)}
          on.pick={choose(value)}
        />
      }
    </div>
    <h3>"Play a friend"</h3>
    <Choice
      mode={:friends}
      title="Two players"
      detail="Take turns at this screen."
      on.pick={choose(value)}
    />
    <footer><button on.click={on.close()}>"Cancel"</button></footer>
  </dialog.Dialog>
}

view Choice(mode: Mode, title: Str, detail: Str, on.pick: Mode) {
  <button class="choice" on.click={on.pick(mode)}>
    <strong>
      {title}
      if session.wins.has(mode) {
        <span class="badge success"><Icon name={icons.check}/>" Won"</span>
      }
    </strong>
    <small>{detail}</small>
  </button>
}
