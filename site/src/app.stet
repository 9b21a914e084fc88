import widgets/tooltips
import ./state/session
import ./views/board { Board }
import ./views/commentary { History, Status }
import ./views/controls { Controls }
import ./views/forecast_panel { ForecastPanel }
import ./views/game_menu { GameMenu }
import ./views/result { Result }
import ./views/scores { Scores }

var shows_menu = false

view Page() {
  <main class="game dark">
    <header class="row">
      <h1>"Where the Ripples Meet"</h1>
      <button on.click={@shows_menu = true}>"New game"</button>
    </header>
    <div class="column">
      <Scores/>
      <div class="stage">
        <Board/>
        if session.is_finished { <Result on.choose_game={@shows_menu = true}/> }
      </div>
      <Controls/>
      <Status/>
    </div>
    <div class="column">
      <ForecastPanel/>
      <History/>
    </div>
    if @shows_menu { <GameMenu on.close={@shows_menu = false}/> }
    <tooltips.Tooltips delay={700ms}/>
  </main>
}
