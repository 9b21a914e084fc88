// The buttons that choose a line and throw.
import ../rules/grid
import ../rules/stones { Stride }
import ../state/aim
import ../state/session

pub view Controls() {
  live is_waiting = session.player is none

  <div class="controls {(session.player else :gold).name}">
    <fieldset class="squares">
      <legend>"Bank square"</legend>
      for row in 0..grid.rows {
        <button
          aria-label="Square {row + 1}"
          aria-pressed={aim.row == row}
          disabled={@is_waiting}
          on.click={aim.toggle_row(row)}
        >
          "{row + 1}"
        </button>
      }
    </fieldset>
    <fieldset class="strides">
      <legend>"Stride"</legend>
      for stride in stones.strides {
        <button
          aria-label="Stride {stride}"
          aria-pressed={aim.stride == stride}
          disabled={@is_waiting}
          on.click={aim.choose_stride(stride)}
        >
          "{stride}"
          <Hops stride={stride}/>
        </button>
      }
    </fieldset>
    <button class="primary throw" disabled={not session.can_throw} on.click={session.throw_stone()}>
      "Throw"
    </button>
  </div>
}

view Hops(stride: Stride) {
  <svg viewBox="-0.5 -3 15 4" aria-hidden="true">
    for i, reach in stones.reaches(stride) key i {
      hop = stride - i
      <path d="M {reach - hop} 0 q {F64(hop) / 2.0} {-hop} {hop} 0"/>
    }
  </svg>
}
