import test_tabs
import ./player { open_game, row_shown }

with test_tabs

test "the floor shows the room's dust, at any size" {
  tab = open_game()
  expect row_shown(tab, 4) == "....#....#....#.."
  tab.resize(390, 800, pixel_ratio: 3.0)
  expect row_shown(tab, 4) == "....#....#....#.."
}
