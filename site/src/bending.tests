import test_tabs { BrowserTab, css, wait }
import ./player {
  canvas, dance_through, draw, line_of, move_to, music, open_game, open_straight_line, pixel,
  press_keys, pull, row_shown, tally,
}
import ./rules/bend
import ./rules/grid { Point }
import ./rules/helpers { bent, clicked, first_steps, long_way, straight }
import ./rules/link

with test_tabs

fn is_one_undo_from_empty(tab: BrowserTab) -> Bool {
  tab.click("Undo")
  music(tab) == "5 bars of music left" and tab.is_disabled("Undo")
}

test "pulling the straight line down wins The Long Way, as the forecast says it will" {
  tab = open_straight_line()
  expect tally(tab) == "0 shining, 0 swept, 3 muddy, 0 dusty"
  pull(tab, [(5.7, 5.5), (5.7, 8.05)])
  expect tally(tab) == "3 shining, 0 swept, 0 muddy, 0 dusty"
    and music(tab) == "2 bars of music left"
  tab.pointer_up()
  line = line_of(tab)
  expect line.points[..=8] == straight.points[..=8] and line.points[80..] == straight.points[56..]
  dance_through(tab, [])
  expect tab.name_of(css(".verdict .stars")) == "3 of 3 stars"
}

test "a pull gives the very same link in one move, in a hundred, or the long way round" {
  set_time_limit(120s)
  tab = open_straight_line()
  route: List<(F64, F64)> =
    each([], List.filled_by(99, i => (5.7, 5.5 + 0.024 * F64(i + 1))), [(9.0, 2.0), (18.5, -2.4)])

  draw(tab, [(5.7, 5.5)] + route + [(5.7, 7.9)])
  dance_through(tab, [])
  tab.click("Copy link")
  expect (tab.copied() else "").ends_with("#{link.write(long_way, bent)}")
}

test "pulling there and back, or Escape, leaves the old line and no step to undo" {
  tab = open_straight_line()
  pull(tab, [(5.7, 5.5), (5.7, 7.9)])
  expect line_of(tab) == bent
  if each(true, false) {
    move_to(tab, 5.7, 5.5)
  } else {
    tab.press("escape")
    move_to(tab, 5.7, 8.5)
  }

  tab.pointer_up()
  expect line_of(tab) == straight and is_one_undo_from_empty(tab)
}

test "a bend is one step of Undo, outlasts a reload, and can be bent again" {
  tab = open_straight_line()
  draw(tab, [(5.7, 5.5), (5.7, 6.5), (5.7, 7.9)])
  tab.click("Undo")
  expect line_of(tab) == straight
  tab.click("Redo")
  expect line_of(tab) == bent
  tab.reload()
  expect tally(tab) == "3 shining, 0 swept, 0 muddy, 0 dusty"
  draw(tab, [(5.7, 7.9), (5.7, 6.9)])
  expect 120 < line_of(tab).steps() < bent.steps() and line_of(tab).tip() == straight.tip()
}

test "a drag from the tip still rubs out, and a click on the line still draws to there" {
  tab = open_game()
  draw(tab, [(14.5, 5.5)])
  draw(tab, [(14.5, 5.5), (10.5, 5.5)])
  expect line_of(tab).steps() == 80
  tab.click("Undo")

  // The click wobbles by just under a fifth of a tile.
  draw(tab, [(8.5, 5.5), (8.5, 5.69)])
  there_and_back = line_of(tab)
  expect there_and_back == clicked(first_steps.plan, [(14_500, 5500), (8500, 5500)])
  expect there_and_back.steps() == 180

  draw(tab, [(11.5, 5.5), (11.5, 6.5)])
  line = line_of(tab)
  expect line.steps() > 180 and line.points[..=126] == there_and_back.points[..=126]
  expect line.points[line.steps() - 6..] == there_and_back.points[174..]
  for _ in 0..2 { tab.click("Undo") }
  expect line_of(tab).steps() == 120
}

test "a press that has once moved a fifth of a tile is no click, and nor is one that's called off" {
  tab = open_straight_line()
  draw(tab, [(5.7, 5.5), (5.7, 5.7), (5.7, 5.5)])
  pull(tab, [(5.7, 5.5)])
  tab.press("escape")
  tab.pointer_up()

  (x, y) = pixel(tab, 5.7, 5.5)
  tab.finger_down(canvas(), x, y)
  tab.finger_move(canvas(), x, y + 3.0)
  tab.cancel_touch()
  expect line_of(tab) == straight and is_one_undo_from_empty(tab)
}

test "a second finger doesn't disturb a bend, and an interrupted touch keeps it" {
  tab = open_straight_line()
  ((x, y), (other_x, low)) = (pixel(tab, 5.7, 5.5), pixel(tab, 10.5, 7.9))
  tab.finger_down(canvas(), x, y)
  tab.finger_down(canvas(), other_x, y, finger: 2)
  tab.finger_move(canvas(), other_x, low, finger: 2)
  tab.finger_up(finger: 2)
  tab.finger_move(canvas(), x, low)
  tab.cancel_touch()
  tab.press("escape")
  expect line_of(tab) == bent
}

test "a dance that starts in the middle of a bend keeps it, and ends the pull" {
  tab = open_straight_line()
  pull(tab, [(5.7, 5.5), (5.7, 7.9)])
  tab.press("d")
  move_to(tab, 5.7, 3.0)
  tab.press("escape")
  tab.pointer_up()
  tab.click("Stop")
  expect line_of(tab) == bent
  tab.click("Undo")
  expect line_of(tab) == straight
}

test "the hint and the sound don't end a pointer's bend, so Escape still puts it back" {
  tab = open_straight_line()
  pull(tab, [(5.7, 5.5), (5.7, 6.5)])
  for key in ["h", "m"] { tab.press(key) }
  expect tab.attribute("Hint", "aria-pressed") == "true" and tab.is_visible("Sound is off")
  move_to(tab, 5.7, 8.05)
  expect line_of(tab).steps() == 144 and tab.is_visible("The line is 1.5 beats longer")
  tab.press("escape")
  expect line_of(tab) == straight
}

test "an arrow keeps a pointer's bend as its own step, ends the pull, and draws from the tip" {
  tab = open_straight_line()
  pull(tab, [(5.7, 5.5), (5.7, 8.05)])
  tab.press("down")
  drawn = line_of(tab)
  expect drawn.steps() == 148 and drawn.tip() == Point { x: 14_500, y: 5900 }
  move_to(tab, 5.7, 3.0)
  tab.pointer_up()
  expect line_of(tab) == drawn
  for steps in [144, 120] {
    tab.click("Undo")
    expect line_of(tab).steps() == steps
  }
}

test "the keys make the very same bend as a pointer, as one step of Undo" {
  tab = open_straight_line()
  press_keys(tab, "[", 6)
  press_keys(tab, "down", 24)
  expect line_of(tab) == bent
  tab.click("Undo")
  expect line_of(tab) == straight and is_one_undo_from_empty(tab)
}

test "moving the hold keeps a bend, and goes to the dot that's now beside the held point" {
  (key, dot) = each(("[", 32), ("]", 48))
  tab = open_straight_line()
  press_keys(tab, "[", 6)
  press_keys(tab, "down", 24)
  for next in [key, "up", "left"] { tab.press(next) }
  expect line_of(tab) == bend.pull(bent, dot, Point { x: -100, y: -100 }).line
  tab.press("escape")
  expect line_of(tab) == bent
}

test "the hold stops at the first dot, and lets go after the last" {
  tab = open_straight_line()
  tab.press("]")
  press_keys(tab, "[", 9)
  tab.press("down")
  expect line_of(tab) == bend.pull(straight, 16, Point { x: 0, y: 100 }).line
  tab.press("up")
  press_keys(tab, "]", 6)
  tab.press("down")
  expect line_of(tab) == bend.pull(straight, 112, Point { x: 0, y: 100 }).line
  for key in ["up", "]", "down"] { tab.press(key) }
  expect line_of(tab).tip() == Point { x: 14_500, y: 5900 }
  tab.click("Undo")
  expect line_of(tab) == straight and is_one_undo_from_empty(tab)
}

test "the keys can't hold a dot that's the tip, but can hold one that's a step before it" {
  tab = open_game("/#long-way")
  draw(tab, [(4.1, 5.5)])
  tab.press("[")
  expect line_of(tab).steps() == 16 and not tab.is_visible("The line is the same length")
  tab.press("down")
  expect line_of(tab).steps() == 20 and line_of(tab).tip() == Point { x: 4100, y: 5900 }

  tab.click("Clear")
  draw(tab, [(4.2, 5.5)])
  tab.press("[")
  held = line_of(tab)
  expect held.steps() == 17 and tab.is_visible("The line is the same length")
  tab.press("down")
  expect line_of(tab) != held and line_of(tab).tip() == Point { x: 4200, y: 5500 }
}

test "the brackets work on a keyboard that needs Option or AltGr to type them" {
  tab = open_straight_line()
  for key in ["alt+[", "ctrl+alt+[", "ctrl+alt+[", "alt+]", "down"] { tab.press(key) }
  expect line_of(tab) == bend.pull(straight, 96, Point { x: 0, y: 100 }).line
}

test "the keys take over from a pointer, and begin from the tip" {
  tab = open_straight_line()
  pull(tab, [(5.7, 5.5), (5.7, 7.9)])
  for key in ["[", "down"] { tab.press(key) }
  move_to(tab, 5.7, 3.0)
  tab.pointer_up()
  expect line_of(tab) == bend.pull(bent, 128, Point { x: 0, y: 100 }).line
}

type Interruption = hint | mute | help | rub_out | click | dance | other_room

test "any other action keeps the keys' bend, so that Escape no longer puts it back" {
  set_time_limit(120s)
  tab = open_straight_line()
  press_keys(tab, "[", 6)
  press_keys(tab, "down", 2)
  kept = line_of(tab)
  match Interruption.all[each(0..Interruption.all.size)] {
    :hint => tab.press("h")
    :mute => tab.click("Sound is on")
    :help => for button in ["How to play", "Shall we dance?"] { tab.click(button) }
    :rub_out => tab.press("backspace")
    :click => draw(tab, [(14.5, 8.5)])
    :dance => for button in ["Dance", "Stop"] { tab.click(button) }
    :other_room => for room in ["First Steps", "The Long Way"] { player.enter(tab, room) }
  }

  tab.press("escape")
  expect kept != straight and line_of(tab).points[..100] == kept.points[..100]
}

test "Undo and Redo count a bend that's still held" {
  tab = open_straight_line()
  tab.reload()
  for key in ["[", "down"] { tab.press(key) }
  tab.click("Undo")
  expect line_of(tab) == straight and tab.is_disabled("Undo")
  tab.press("[")
  expect tab.is_enabled("Redo")
  tab.press("up")
  expect tab.is_disabled("Redo")
}

test "a link to a bent line dances the same, and can't be bent during the dance or after it" {
  set_time_limit(120s)
  tab = open_straight_line()
  draw(tab, [(5.7, 5.5), (5.7, 7.9)])
  dance_through(tab, [])
  rows = [3, 4, 5, 6, 7]
  (receipt, floor) = (tab.texts(css(".verdict li")), rows.map(row => row_shown(tab, row)))
  expect receipt == ["3 shining 300", "6 beats to spare 60", "Score 360"]

  address = "/#{link.write(long_way, bent)}"
  tab.visit(address)
  for is_dancing in [true, false] {
    expect tab.is_visible("Skip to the end") == is_dancing
    draw(tab, [(5.7, 7.9), (5.7, 6.0)])
    for key in ["[", "up"] { tab.press(key) }
    wait(5s)
  }

  expect tab.texts(css(".verdict li")) == receipt and rows.map(row => row_shown(tab, row)) == floor
  tab.click("Copy link")
  expect (tab.copied() else "").ends_with(address)
}
