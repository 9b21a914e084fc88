import ./views/board { Board }
import ./views/controls { Controls }

view Page() {
  <main class="dark">
    <h1>"Where the Ripples Meet"</h1>
    <Board/>
    <Controls/>
  </main>
}
