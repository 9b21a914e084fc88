import ./views/board { Board }
import ./views/controls { Controls }
import ./views/scores { Scores }

view Page() {
  <main class="dark">
    <h1>"Where the Ripples Meet"</h1>
    <Scores/>
    <Board/>
    <Controls/>
  </main>
}
