// The rules, for a player.
import widgets/dialog
import widgets/shortcuts
import ./keys

pub view Help(on.close) {
  <dialog.Dialog aria-label="How to play" on.close={on.close()}>
    <h2 tabindex="-1" autofocus>"How to play"</h2>
    <ol>
      <li>
        <strong>"Skip a stone. "</strong>
        "Choose a bank square and a stride. A stride of 4 hops 4 cells, then 3, then 2, and sinks."
      </li>
      <li>
        <strong>"Each touch starts a ring. "</strong>
        "After every throw, yours or your rival's, all the rings widen by one cell. "
        "They fade after six turns."
      </li>
      <li>
        <strong>"Rings add up. "</strong>
        "Under a leaf, each gold ring is +1 and each violet ring is −1. "
        "A net wave of 3 wins a green leaf for 3 points, and a net wave of 4 wins a red one for 4."
      </li>
      <li>
        <strong>"Read the forecast. "</strong>
        "One stone makes 2 at most, so look for a +2 that you can add to, or a −3 to cancel. "
        "To see the rings that make a figure, point at it, tap it, or reach it with Tab and the "
        "arrows. After a tap, they stay until you tap again."
      </li>
      <li>
        <strong>"Pick a leaf for its plans. "</strong>
        "Except in a puzzle, each leaf has a button, which lists the lines that take it for you or "
        "save it from the other side. If no line takes it, two may: one now, and one on your next turn. "
        "7/4 is square 7, stride 4, and a plan's gain is what it adds to your final lead. Plans "
        "suppose that the other side throws nothing more. Choosing one aims its first line, and "
        "doesn't throw it."
      </li>
      <li>
        <strong>"Finish your plan. "</strong>
        "Throw the first line of a two-stone plan while its leaf is picked, and on your next turn a "
        "reminder at the top of the plans offers the second. If the other side's stone has spoiled "
        "the plan, it says so."
      </li>
      <li>
        <strong>"Most points wins. "</strong>
        "You have ten stones each, and meetings that are due after the last one still count."
      </li>
    </ol>
    <h3>"Controls"</h3>
    <p>"Click or drag on the pond to choose a line, and double-click to throw it."</p>
    <shortcuts.Sheet class="keys" commands={keys.commands}/>
    <footer><button class="primary" on.click={on.close()}>"Back to the pond"</button></footer>
  </dialog.Dialog>
}
