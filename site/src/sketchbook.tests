import test_tabs
import ./player { draw, enter, music, open_game, tally }

with test_tabs

test "each room's line is still there after a reload" {
  tab = open_game()
  draw(tab, [(14.5, 5.5)])
  enter(tab, "The Long Way")
  draw(tab, [(7.3, 5.5)])
  tab.reload()
  expect music(tab) == "4 bars of music left"
  enter(tab, "First Steps")
  expect tally(tab) == "4 shining, 0 swept, 0 muddy, 0 dusty"
}
