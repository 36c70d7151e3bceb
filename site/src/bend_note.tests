import test_tabs { BrowserTab, css }
import ./player { draw, line_of, move_to, open_game, open_straight_line, pull }
import ./rules/grid { Point }

with test_tabs

fn note(tab: BrowserTab) -> List<Text> { tab.texts(css(".bend-note p")) }

test "the page says how much longer or shorter the line is, until it's let go" {
  tab = open_straight_line()
  pull(tab, [(5.7, 5.5)])
  expect note(tab) == ["The line is the same length"]
  move_to(tab, 5.7, 8.05)
  expect line_of(tab).steps() == 144 and note(tab) == ["The line is 1.5 beats longer"]
  tab.pointer_up()
  expect note(tab).is_empty()

  pull(tab, [(5.7, 8.05), (5.7, 7.05)])
  expect line_of(tab).steps() == 131 and note(tab) == ["The line is 0.8 beats shorter"]
}

test "the page names the music when that stops a bend" {
  tab = open_game()
  for place in [(14.5, 5.5), (14.5, 2.5), (11.5, 2.5)] { draw(tab, [place]) }
  pull(tab, [(5.5, 5.5), (5.5, 9.0)])
  expect note(tab) == ["The line is 0.8 beats longer", "Stopped by the music"]
  expect player.music(tab) == "The music has run out"
  expect line_of(tab).tip() == Point { x: 11_500, y: 2500 }
}

// Where the line passes the middle of the floor.
fn height_at_middle(tab: BrowserTab) -> Int {
  line_of(tab).points.min_by(point => (point.x - 8500).abs())?.y else panic("the line is empty")
}

test "the page names a table or a wall, for just as long as it's in the way" {
  set_time_limit(120s)
  tab = open_game("/#cake")
  for place in [(2.5, 2.5), (14.5, 2.5)] { draw(tab, [place]) }
  moves = each(1, 12)
  pull(tab, List.filled_by(moves + 1, i => (8.5, 2.5 + 6.0 * F64(i) / F64(moves))))
  stopped_at = height_at_middle(tab)
  expect 2800 <= stopped_at <= 3100 and note(tab)[1..] == ["Stopped by the table"]
  tab.pointer_up()

  pull(tab, [(8.5, F64(stopped_at) / 1000.0), (8.5, 2.0)])
  expect (height_at_middle(tab) - 2000).abs() <= 250 and note(tab).size == 1
  move_to(tab, 8.5, 0.0)
  expect 1600 <= height_at_middle(tab) <= 1900 and note(tab)[1..] == ["Stopped by the wall"]
  move_to(tab, 8.5, 2.0)
  expect note(tab).size == 1
}
