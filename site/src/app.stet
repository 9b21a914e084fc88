import icons { Icon }
import widgets/tooltips
import ./state/hint
import ./state/look_ahead
import ./state/session
import ./state/sound
import ./views/board { Board }
import ./views/commentary { History, Promise, Status }
import ./views/controls { Controls }
import ./views/forecast_panel { ForecastPanel }
import ./views/game_menu { GameMenu }
import ./views/help { Help }
import ./views/keys
import ./views/planner { Planner }
import ./views/result { Result }
import ./views/scores { Scores }

var shows_menu = false
var shows_help = false

view Page() {
  <main class="game dark" on.keydown={keys.press(event)} on.pointerup={look_ahead.end_tap()}>
    <Header/>
    <div class="column">
      <div class="pondside">
        <Scores/>
        <Status/>
        <div class="stage">
          <Board/>
          if session.is_finished { <Result on.choose_game={@shows_menu = true}/> }
        </div>
      </div>
      <Promise/>
      <Controls/>
    </div>
    <div class="column">
      if session.record.mode is not :puzzle(_) and not session.is_finished { <Planner/> }
      <ForecastPanel/>
      <History/>
    </div>
    if @shows_menu { <GameMenu on.close={@shows_menu = false}/> }
    if @shows_help { <Help on.close={@shows_help = false}/> }
    <tooltips.Tooltips delay={700ms}/>
  </main>
}

view Header() {
  <header class="row">
    <h1>"Where the Ripples Meet"</h1>
    <div class="row tools">
      <button class="ghost" disabled={session.player is none} on.click={hint.ask()}>
        <Icon name={icons.lightbulb}/><span class="word">"Hint"</span>
      </button>
      <button class="ghost" disabled={not session.can_undo} on.click={session.undo()}>
        <Icon name={icons.undo_2}/><span class="word">"Undo"</span>
      </button>
      <button class="ghost" on.click={@shows_help = true}>
        <Icon name={icons.book_open}/><span class="word">"How to play"</span>
      </button>
      <button
        class="ghost icon"
        aria-label={if sound.is_on { "Mute" } else { "Unmute" }}
        on.click={sound.toggle()}
      >
        <Icon name={if sound.is_on { icons.volume_2 } else { icons.volume_x }}/>
      </button>
      <button on.click={@shows_menu = true}>"New game"</button>
    </div>
  </header>
}
