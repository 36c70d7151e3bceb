import test_tabs { BrowserTab, wait }
import ./player { dance_through, draw, enter, move_to, music, open_game, tally }

with test_tabs

test "each room's line is still there after a reload" {
  tab = open_game()
  draw(tab, [(14.5, 5.5)])
  enter(tab, "The Long Way")
  draw(tab, [(7.3, 5.5)])
  tab.reload()
  expect music(tab) == "4 bars of music left"
  enter(tab, "First Steps")
  expect tally(tab) == "4 shining, 0 swept, 0 muddy, 0 dusty"
}

// Whatever the player does to a line, or does next.
type Move = click | held_drag | arrow | rub_out | clear | undo | redo | dance | watch_friend

fn make(tab: BrowserTab, move: Move) {
  match move {
    :click => draw(tab, [(4.0, 8.0)])
    :held_drag => {
      move_to(tab, 12.0, 5.5)
      tab.pointer_down()
      move_to(tab, 12.0, 2.5)
    }
    :arrow => for _ in 0..4 { tab.press("up") }
    :rub_out => for _ in 0..4 { tab.press("backspace") }
    :clear => tab.click("Clear")
    :undo => tab.click("Undo")
    :redo => for key in ["ctrl+z", "ctrl+shift+z"] { tab.press(key) }
    :dance => {
      dance_through(tab, [])
      tab.click("Change the line")
    }
    :watch_friend => {
      tab.visit("/#rug/5IA")
      wait(1s)
      tab.click("Try it yourself")
    }
  }
}

test "whatever was done last, the next visit finds the line as it was left" {
  set_time_limit(120s)
  tab = open_game("/#rug")
  for place in [(8.5, 8.5), (12.0, 5.5)] { draw(tab, [place]) }
  move = Move.all[each(0..Move.all.size)]
  make(tab, move)
  left = (music(tab), tally(tab))
  expect (left.0 == "8 bars of music left") == (move == :clear)
  tab.close()

  next_visit = open_game("/#rug")
  expect (music(next_visit), tally(next_visit)) == left
}

test "tabs that are open at once lose none of each other's lines" {
  set_time_limit(120s)
  (one, other, idle) = (open_game(), open_game("/#long-way"), open_game())
  draw(one, [(7.3, 5.5)])
  draw(other, [(7.3, 5.5)])
  for room in ["The Long Way", "First Steps"] { enter(idle, room) }
  expect music(idle) == "3 bars of music left"

  // In one room, each tab holds on to its own line, and the later one is there next time.
  draw(idle, [(12.1, 5.5)])
  for room in ["The Long Way", "First Steps"] { enter(one, room) }
  expect music(one) == "3 bars of music left"
  one.reload()
  expect music(one) == "2 bars of music left"
  enter(one, "The Long Way")
  expect music(one) == "4 bars of music left"
}

test "a saved line that can't be read leaves its room blank, and the others as they were" {
  tab = open_game()
  tab.store(:local, "lines", `{"by_room":{"first-steps":"oops","long-way":"5IDkgA"}}`)
  tab.reload()
  expect tab.is_disabled("Dance")
  enter(tab, "The Long Way")
  expect music(tab) == "4 bars and 2 beats of music left"
}

test "a browser that can't save says so, and the lines still last until it's reloaded" {
  tab = open_game()
  tab.set_storage_full(true)
  draw(tab, [(7.3, 5.5)])
  expect tab.is_visible("Your changes couldn't be saved on this device.")
  for room in ["The Long Way", "First Steps"] { enter(tab, room) }
  expect music(tab) == "3 bars of music left"
}
