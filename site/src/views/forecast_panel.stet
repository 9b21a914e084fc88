// The net wave under each leaf on each coming turn, and the meetings that this makes.
import fields
import page
import extra/data_table
import widgets/floating
import widgets/list_keys
import ../rules/forecast { Meeting, swell_at }
import ../rules/rings { favored_by, ring_life }
import ../state/future
import ../state/look_ahead { Peek }
import ../state/session
import ../words
import ./keys
import ./leaf_chip { LeafChip }

// A row names its leaf by its place in the forecast.
data LeafRow { index: Int }
LeafRow is fields.Fields

live rows = List
  .filled_by(future.outlooks.size, index => LeafRow { index })
  .filter(row => future.outlooks[row.index].leaf.is_afloat())

// A turn's column has for its field the number of turns ahead that it is.
live columns = [data_table.column("leaf", "Turn", has_data: false)]
  + List.filled_by(ring_life, i => {
    data_table.column("{i + 1}", "{future.pond.turn + i + 1}", has_data: false)
  })

// Tab stops at one figure, which is where the focus last was. These are its row and its column.
var last_focused = (0, 0)
live tab_stop = (min(@last_focused.0, @rows.size - 1), @last_focused.1)

fn move_focus(event: KeyEvent, row: Size, column: Size) {
  next_row = place_after(event.key, :column, row, @rows.size)
  next_column = place_after(event.key, :row, column, ring_life)
  if next_row is none and next_column is none { return }
  event.prevent_default()
  event.stop_propagation()
  Window.focus_match(".wave", (next_row else row) * ring_life + (next_column else column))
}

// It's none for a key that doesn't move along this axis.
fn place_after(key: Str, axis: list_keys.Axis, place: Size, count: Size) -> Size? {
  list_keys.item_after(try list_keys.move_for(key, axis), place, count, :stop, _ => true)
}

pub view ForecastPanel() {
  live table = data_table.table(@rows, row => "{row.index}", @columns)

  <section class="panel forecast {(session.player else :gold).name}">
    <header>
      <h2>"Forecast"</h2>
      <p class="basis" class.trial={future.is_trying_a_line}>
        if future.is_trying_a_line { "with this throw" } else { "if nobody throws again" }
      </p>
    </header>
    <data_table.Table
      table={@table}
      label="Net wave under each leaf, by turn"
      empty="Every leaf has been taken."
      cards={false}
    >
      view cell(row, field) {
        outlook = future.outlooks.get(row.index) else return
        if field.to_int() is some(ahead) {
          <Wave index={row.index} ahead={ahead}/>
        } else {
          <LeafChip leaf={outlook.leaf}/>
        }
      }
    </data_table.Table>
    if look_ahead.tapped is some(figure) { <Count figure={figure}/> }
    <LookAhead/>
    <Meetings/>
  </section>
}

// A swipe ends in a pointercancel, so a finger that lifts has tapped. The page takes any pointerup
// that reaches it for a tap somewhere else.
fn lift_from(figure: Peek, event: PointerEvent) {
  if not event.touch { return }
  event.stop_propagation()
  look_ahead.tap(figure)
}

// A click doesn't focus a figure, since the pond would then stay ahead after the mouse had left.
// There's no tooltip while a tapped figure's count shows, or a resting mouse would add a second.
view Wave(index: Int, ahead: Int) {
  outlook = future.outlooks.get(index) else return
  row = @rows.find(LeafRow { index }) else return
  peek = Peek { cell: outlook.leaf.cell, ahead }
  swell = outlook.swells[ahead - 1]
  turn = future.pond.turn + ahead

  <span
    class="wave"
    class.gold={favored_by(swell.net()) == :gold}
    class.violet={favored_by(swell.net()) == :violet}
    class.close={swell.net().abs() >= outlook.leaf.weight - 1}
    class.lifts={outlook.capture?.turn == turn}
    class.too-late={outlook.capture is some(capture) and capture.turn < turn}
    class.changed={swell != future.standing_outlooks[index].swells[ahead - 1]}
    class.tapped={look_ahead.tapped == peek}
    data-tip={if look_ahead.tapped is none { words.swell(swell) } else { none }}
    tabindex={if @tab_stop == (row, ahead - 1) { 0 } else { -1 }}
    on.pointerenter={if not event.touch { look_ahead.peek_at(peek) }}
    on.pointerleave={if not event.touch { look_ahead.peek_at(none) }}
    on.pointerup={lift_from(peek, event)}
    on.focus={
      @last_focused = (row, ahead - 1)
      look_ahead.peek_at(peek)
    }
    on.blur={look_ahead.peek_at(none)}
    on.keydown={move_focus(event, row, ahead - 1)}
    on.mousedown.prevent={}
  >
    if swell.is_calm() { "·" } else { {words.signed(swell.net())} }
  </span>
}

// A tooltip is gone after a press or a scroll, so a tapped figure's count has a box of its own. It
// moves over to the pond when the page is scrolled up past the figure.
view Count(figure: Peek) {
  var is_by_figure = true

  task follow {
    await page.watch_rect(".tapped", place => {
      @is_by_figure = place is some(box) and box.y < F64(Window.size().1)
    })
  }

  <floating.Panel
    id="count"
    anchor={:element(if @is_by_figure { ".tapped" } else { ".stage" })}
    placement={floating.Placement { side: :top, align: :center }}
  >
    <span role="tooltip">{words.swell(swell_at(future.pond, figure.cell, figure.ahead))}</span>
  </floating.Panel>
}

view LookAhead() {
  <label class="look-ahead">
    <input
      type="range"
      min="0"
      max={ring_life}
      aria-label="Look ahead"
      disabled={session.player is none}
      value={look_ahead.slider}
      on.input={look_ahead.slide_to(value)}
      on.keydown={keys.keep_arrows(event)}
    />
    <small>
      if look_ahead.slider == 0 {
        "Slide to watch the coming turns on the pond."
      } else {
        "The pond as it will be after turn {future.pond.turn + look_ahead.slider}."
      }
    </small>
  </label>
}

view Meetings() {
  <ul class="meetings" aria-label="Meetings">
    for meeting in future.meetings key meeting.leaf.name {
      <Appointment meeting={meeting} is_stopped={false}/>
    }
    for meeting in future.stopped key meeting.leaf.name {
      <Appointment meeting={meeting} is_stopped={true}/>
    }
    if future.meetings.is_empty() and future.stopped.is_empty() {
      <li class="muted">"No meeting is strong enough to lift a leaf."</li>
    }
  </ul>
}

view Appointment(meeting: Meeting, is_stopped: Bool) {
  <li class={meeting.side.name} class.stopped={is_stopped}>
    <strong>
      if is_stopped { "Stopped " } else { "Turn {meeting.turn} " }
    </strong>
    <span class="taker">{words.doing(session.record, meeting.side, "take")} " "</span>
    <LeafChip leaf={meeting.leaf}/>
  </li>
}
