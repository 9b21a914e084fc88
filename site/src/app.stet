import widgets/tooltips
import ./views/board { Board }
import ./views/controls { Controls }
import ./views/forecast_panel { ForecastPanel }
import ./views/scores { Scores }

view Page() {
  <main class="game dark">
    <header><h1>"Where the Ripples Meet"</h1></header>
    <div class="column">
      <Scores/>
      <Board/>
      <Controls/>
    </div>
    <div class="column">
      <ForecastPanel/>
    </div>
    <tooltips.Tooltips delay={700ms}/>
  </main>
}
