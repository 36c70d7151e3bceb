// What the player can ask for. Each key comes through here, as does each button shown while
// drawing.
import ./draft
import ./game
import ./sound

pub type Action =
  | step(across: Int, down: Int)
  | previous_dot
  | next_dot
  | put_bend_back
  | twirl
  | rub_out
  | undo
  | redo
  | clear
  | hint
  | go_on
  | mute
  | help

pub fn perform(chosen: Action) {
  // A pointer ends its bend by lifting, but the keys have nothing to lift. So their bend is kept
  // as soon as the player turns to something else, and a later Escape can't take it away.
  is_for_bending = chosen is :step(_, _) | :previous_dot | :next_dot | :put_bend_back
  if draft.is_held_by_keys and not is_for_bending { draft.end_gesture() }

  match chosen {
    :step(across, down) => draft.nudge(across, down)
    :previous_dot => draft.hold_previous_dot()
    :next_dot => draft.hold_next_dot()
    :put_bend_back => draft.put_bend_back()
    :twirl => draft.add_twirl()
    :rub_out => draft.rub_out()
    :undo => draft.undo_change()
    :redo => draft.redo_change()
    :clear => draft.clear()
    :hint => game.toggle_hint()
    :go_on => game.go_on()
    :mute => sound.toggle()
    :help => game.open_help()
  }
}
