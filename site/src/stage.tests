import test_tabs
import ./player { open_game, partner_shown, row_shown }

with test_tabs

test "the floor shows the room's dust, at any size" {
  tab = open_game()
  expect row_shown(tab, 4) == "..##...##"
  tab.resize(390, 800, pixel_ratio: 3.0)
  expect row_shown(tab, 4) == "..##...##"
}

test "the partners wait on opposite sides of the start" {
  tab = open_game()
  expect partner_shown(tab, 3.8, 5.5) == "broom" and partner_shown(tab, 1.2, 5.5) == "mop"
  expect partner_shown(tab, 2.5, 6.8) == "nobody"
}
