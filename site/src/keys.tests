import test_tabs { BrowserTab, open_tab }
import ./player { draw }

with test_tabs

// The button that does each key's job. Drawing and bending are done on the floor itself.
table button_for(action: Action) -> Str? {
  :step(_, _)    => none
  :previous_dot  => none
  :next_dot      => none
  :put_bend_back => none
  :twirl         => "Twirl"
  :rub_out       => "Rub out"
  :undo          => "Undo"
  :redo          => "Redo"
  :clear         => "Clear"
  :hint          => "Hint"
  :go_on         => "Dance"
  :mute          => "Sound is on"
  :help          => "How to play"
}

// Gives each of the buttons something to do.
fn draw_and_undo(tab: BrowserTab) {
  tab.press("c")
  for place in [(7.5, 5.5), (14.5, 5.5)] { draw(tab, [place]) }
  tab.press("ctrl+z")
}

test "whatever a key does, a button does too" {
  set_time_limit(120s)
  (by_key, by_finger) = (open_tab("/", browser: "desk"), open_tab("/", browser: "phone"))
  for tab in [by_key, by_finger] { tab.set_frame_rate(1) }
  for command in all_commands {
    button = button_for(command.id) else continue
    for tab in [by_key, by_finger] { draw_and_undo(tab) }
    before = by_key.screen()
    by_key.press(command.keys.replace("mod", "ctrl"))
    by_finger.tap(button)
    expect by_finger.screen() == by_key.screen() and by_key.screen() != before
  }
}
