import ./views/board { Board }

view Page() {
  <main class="dark">
    <h1>"Where the Ripples Meet"</h1>
    <Board/>
  </main>
}
