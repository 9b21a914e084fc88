// Playing from the keyboard.
import widgets/shortcuts { Command }
import ../state/aim
import ../state/hint
import ../state/pick
import ../state/session

pub type Action = move_row(Int) | move_stride(Int) | throw | put_down | hint | undo

// The arrow that points away from the player's bank is the one that lengthens the stride.
live stride_keys = if session.player == :violet { ("right", "left") } else { ("left", "right") }

pub live commands: List<Command<Action>> = [
  Command { id: :move_row(-1), label: "Previous bank square", keys: "up" },
  Command { id: :move_row(1), label: "Next bank square", keys: "down" },
  Command { id: :move_stride(-1), label: "Shorter stride", keys: @stride_keys.0 },
  Command { id: :move_stride(1), label: "Longer stride", keys: @stride_keys.1 },
  Command { id: :throw, label: "Throw", keys: "t" },
  Command { id: :put_down, label: "Clear the line and the pick", keys: "escape" },
  Command { id: :hint, label: "Hint", keys: "h" },
  Command { id: :undo, label: "Undo", keys: "u" },
]

var listener = shortcuts.Listener()

pub fn press(event: KeyEvent) {
  chosen = @listener.press(event, @commands) else return

  // Only the arrows repeat. A held U would otherwise take back the whole game.
  if event.repeat and chosen is not :move_row(_) | :move_stride(_) { return }
  match chosen {
    :undo => session.undo()
    _ if session.player is none => {}
    :move_row(step) => aim.move_row(step)
    :move_stride(step) => aim.move_stride(step)
    :throw => session.throw_stone()
    :put_down => {
      aim.clear()
      pick.clear()
    }
    :hint => hint.ask()
  }
}

// For a control that has its own use for the arrow keys.
pub fn keep_arrows(event: KeyEvent) {
  if event.key.starts_with("Arrow") { event.stop_propagation() }
}
