// The keyboard, with which the whole game can be played.
import widgets/shortcuts { Command }
import ./actions { Action }
import ./game

const drawing_commands: List<Command<Action>> = [
  Command { id: :step(-1, 0), label: "Draw or pull left", keys: "left" },
  Command { id: :step(1, 0), label: "Draw or pull right", keys: "right" },
  Command { id: :step(0, -1), label: "Draw or pull up", keys: "up" },
  Command { id: :step(0, 1), label: "Draw or pull down", keys: "down" },
  Command { id: :previous_dot, label: "Hold the previous dot", keys: "[" },
  Command { id: :next_dot, label: "Hold the next dot", keys: "]" },
  Command { id: :put_bend_back, label: "Put a bend back", keys: "escape" },
  Command { id: :twirl, label: "Twirl to change places", keys: "t" },
  Command { id: :rub_out, label: "Rub out a little", keys: "backspace" },
  Command { id: :clear, label: "Clear the line", keys: "c" },
  Command { id: :hint, label: "Show or hide the hint", keys: "h" },
  Command { id: :undo, label: "Undo", keys: "mod+z" },
  Command { id: :redo, label: "Redo", keys: "mod+shift+z" },
]

const other_commands: List<Command<Action>> = [
  Command { id: :go_on, label: "Dance, skip or go on", keys: "d" },
  Command { id: :mute, label: "Turn the sound on or off", keys: "m" },
]

pub const all_commands = drawing_commands + other_commands

var listener = shortcuts.Listener()

live commands = if game.phase == :drawing { all_commands } else { other_commands }

// Many keyboards type a bracket with Option, or with AltGr, which may come as Ctrl and Alt.
fn as_typed(event: KeyEvent) -> KeyEvent {
  if event.alt and event.key is "[" | "]" {
    KeyEvent { ..event, alt: false, ctrl: false }
  } else {
    event
  }
}

pub fn press(event: KeyEvent) {
  chosen = @listener.press(as_typed(event), @commands) else return

  // A key that's held repeats its action, but these two come once for each press.
  if event.repeat and chosen is :twirl | :go_on { return }
  actions.perform(chosen)
}
