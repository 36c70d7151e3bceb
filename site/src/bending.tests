import test_tabs { BrowserTab, css }
import ./player {
  canvas, dance_through, draw, line_of, move_to, music, open_game, pixel, pull, tally,
}
import ./rules/bend
import ./rules/grid { Point }
import ./rules/helpers { clicked }
import ./rules/link
import ./rules/rooms

with test_tabs

const straight = clicked(rooms.all[1].plan, [(14_500, 5500)])
const bent = bend.pull(straight, 32, Point { x: 0, y: 2400 }).line

fn open_straight_line() -> BrowserTab {
  tab = open_game("/#long-way")
  draw(tab, [(14.5, 5.5)])
  tab
}

fn is_one_undo_from_empty(tab: BrowserTab) -> Bool {
  tab.click("Undo")
  music(tab) == "5 bars of music left" and tab.is_disabled("Undo")
}

test "pulling the straight line down wins The Long Way, as the forecast says it will" {
  tab = open_straight_line()
  expect tally(tab) == "0 shining, 0 swept, 3 muddy, 0 dusty"
  pull(tab, [(5.7, 5.5), (5.7, 8.05)])
  expect tally(tab) == "3 shining, 0 swept, 0 muddy, 0 dusty"
    and music(tab) == "2 bars of music left"
  tab.pointer_up()
  line = line_of(tab)
  expect line.points[..=8] == straight.points[..=8] and line.points[80..] == straight.points[56..]
  dance_through(tab, [])
  expect tab.name_of(css(".verdict .stars")) == "3 of 3 stars"
}

test "a pull gives the very same link in one move, in a hundred, or the long way round" {
  set_time_limit(120s)
  tab = open_straight_line()
  route: List<(F64, F64)> =
    each([], List.filled_by(99, i => (5.7, 5.5 + 0.024 * F64(i + 1))), [(9.0, 2.0), (18.5, -2.4)])

  draw(tab, [(5.7, 5.5)] + route + [(5.7, 7.9)])
  dance_through(tab, [])
  tab.click("Copy link")
  expect (tab.copied() else "").ends_with("#{link.write(rooms.all[1], bent)}")
}

test "pulling there and back, or Escape, leaves the old line and no step to undo" {
  tab = open_straight_line()
  pull(tab, [(5.7, 5.5), (5.7, 7.9)])
  expect line_of(tab) == bent
  if each(true, false) {
    move_to(tab, 5.7, 5.5)
  } else {
    tab.press("escape")
    move_to(tab, 5.7, 8.5)
  }

  tab.pointer_up()
  expect line_of(tab) == straight and is_one_undo_from_empty(tab)
}

test "a bend is one step of Undo, outlasts a reload, and can be bent again" {
  tab = open_straight_line()
  draw(tab, [(5.7, 5.5), (5.7, 6.5), (5.7, 7.9)])
  tab.click("Undo")
  expect line_of(tab) == straight
  tab.click("Redo")
  expect line_of(tab) == bent
  tab.reload()
  expect tally(tab) == "3 shining, 0 swept, 0 muddy, 0 dusty"
  draw(tab, [(5.7, 7.9), (5.7, 6.9)])
  expect 120 < line_of(tab).steps() < bent.steps() and line_of(tab).tip() == straight.tip()
}

test "a drag from the tip still rubs out, and a click on the line still draws to there" {
  tab = open_game()
  draw(tab, [(14.5, 5.5)])
  draw(tab, [(14.5, 5.5), (10.5, 5.5)])
  expect line_of(tab).steps() == 80
  tab.click("Undo")

  // The click wobbles by just under a fifth of a tile.
  draw(tab, [(8.5, 5.5), (8.5, 5.69)])
  there_and_back = line_of(tab)
  expect there_and_back == clicked(rooms.all[0].plan, [(14_500, 5500), (8500, 5500)])
  expect there_and_back.steps() == 180

  draw(tab, [(11.5, 5.5), (11.5, 6.5)])
  line = line_of(tab)
  expect line.steps() > 180 and line.points[..=126] == there_and_back.points[..=126]
  expect line.points[line.steps() - 6..] == there_and_back.points[174..]
  for _ in 0..2 { tab.click("Undo") }
  expect line_of(tab).steps() == 120
}

test "a press that has once moved a fifth of a tile is no click, and nor is one that's called off" {
  tab = open_straight_line()
  draw(tab, [(5.7, 5.5), (5.7, 5.7), (5.7, 5.5)])
  pull(tab, [(5.7, 5.5)])
  tab.press("escape")
  tab.pointer_up()

  (x, y) = pixel(tab, 5.7, 5.5)
  tab.finger_down(canvas(), x, y)
  tab.finger_move(canvas(), x, y + 3.0)
  tab.cancel_touch()
  expect line_of(tab) == straight and is_one_undo_from_empty(tab)
}

test "a second finger doesn't disturb a bend, and an interrupted touch keeps it" {
  tab = open_straight_line()
  ((x, y), (other_x, low)) = (pixel(tab, 5.7, 5.5), pixel(tab, 10.5, 7.9))
  tab.finger_down(canvas(), x, y)
  tab.finger_down(canvas(), other_x, y, finger: 2)
  tab.finger_move(canvas(), other_x, low, finger: 2)
  tab.finger_up(finger: 2)
  tab.finger_move(canvas(), x, low)
  tab.cancel_touch()
  tab.press("escape")
  expect line_of(tab) == bent
}

test "a dance that starts in the middle of a bend keeps it, and ends the pull" {
  tab = open_straight_line()
  pull(tab, [(5.7, 5.5), (5.7, 7.9)])
  tab.press("d")
  move_to(tab, 5.7, 3.0)
  tab.press("escape")
  tab.pointer_up()
  tab.click("Stop")
  expect line_of(tab) == bent
  tab.click("Undo")
  expect line_of(tab) == straight
}
