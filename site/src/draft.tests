import test_tabs { css, wait }
import ./player {
  canvas, color_at, dance_through, draw, enter, line_of, move_to, music, open_game, partner_shown,
  pixel, pull, row_shown, tally,
}

with test_tabs

test "a drag uses up music, and foretells what the dance will do" {
  tab = open_game()
  expect music(tab) == "4 bars of music left"
  expect tally(tab) == "0 shining, 0 swept, 0 muddy, 4 dusty"

  // The line trails the pointer, so it's 6.9 tiles long. That leaves 123 of the 192 steps.
  draw(tab, [(2.5, 5.5), (9.75, 5.5)])
  expect music(tab) == "2 bars and 1 beat of music left"
  expect tally(tab) == "2 shining, 0 swept, 0 muddy, 2 dusty"
}

test "the couple turn by the line's length, however quickly it's drawn" {
  set_time_limit(120s)
  tab = open_game()
  moves = each(1, 20)
  move_to(tab, 2.5, 5.5)
  tab.pointer_down()
  for move in 1..=moves {
    move_to(tab, 2.5 + 7.55 * F64(move) / F64(moves), 5.5)
    wait(200ms)
  }

  // After a bar and a half, they've changed sides.
  expect partner_shown(tab, 8.4, 5.5) == "broom" and partner_shown(tab, 11.0, 5.5) == "mop"
}

test "each partner's track and each tile's mark has its own color" {
  tab = open_game()
  draw(tab, [(11.0, 5.5)])
  wait(200ms)

  // These are where the broom is after 60 steps, and the mop after 64.
  (near, far) = (color_at(tab, 8.5, 6.8), color_at(tab, 9.55, 4.37))
  expect near.r > near.b + 80 and far.b > far.r + 80
  (marked, unmarked) = (color_at(tab, 7.65, 4.65), color_at(tab, 13.65, 4.65))
  expect (marked.r, marked.g, marked.b) == (240, 184, 63) and unmarked.b > 120
}

test "a pointer that isn't pressed draws nothing" {
  tab = open_game()
  draw(tab, [(7.3, 5.5)])
  move_to(tab, 14.0, 8.0)
  tab.right_click(canvas())
  expect music(tab) == "3 bars of music left"
}

test "a second finger is ignored, and an interrupted touch keeps its line" {
  tab = open_game()
  (x, y) = pixel(tab, 7.3, 5.5)
  (further, _) = pixel(tab, 12.1, 5.5)
  tab.finger_down(canvas(), x, y)
  tab.finger_down(canvas(), further, y, finger: 2)
  tab.finger_move(canvas(), further, y + 100.0, finger: 2)
  tab.cancel_touch()
  expect music(tab) == "3 bars of music left"

  tab.finger_down(canvas(), further, y)
  tab.finger_up()
  expect music(tab) == "2 bars of music left"
}

test "Undo takes back one whole stroke, or a Clear" {
  tab = open_game()
  draw(tab, [(2.6, 5.5)])
  expect tab.is_disabled("Undo") and tab.is_disabled("Clear") and tab.is_disabled("Rub out")
  draw(tab, [(7.3, 5.5)])
  draw(tab, [(7.3, 5.5), (9.0, 5.5), (12.45, 5.5)])
  tab.click("Clear")
  expect music(tab) == "4 bars of music left"
  tab.click("Undo")
  expect music(tab) == "2 bars of music left"
  tab.click("Undo")
  expect music(tab) == "3 bars of music left"
  tab.press("ctrl+shift+z")
  expect music(tab) == "2 bars of music left"
}

test "Undo in the middle of a drag takes it back, and ends it" {
  tab = open_game()
  move_to(tab, 7.3, 5.5)
  tab.pointer_down()
  tab.press("ctrl+z")
  move_to(tab, 12.0, 5.5)
  tab.pointer_up()
  expect music(tab) == "4 bars of music left" and tab.is_disabled("Undo")
}

test "Escape in the middle of a drag changes nothing, and the drag goes on" {
  tab = open_game("/#long-way")
  pull(tab, [(2.5, 5.5), (5.85, 5.5)])
  drawn = line_of(tab)
  tab.press("escape")
  expect drawn.steps() == 30 and line_of(tab) == drawn
  move_to(tab, 9.85, 5.5)
  tab.pointer_up()
  expect line_of(tab).steps() == 70
  tab.click("Undo")
  expect music(tab) == "5 bars of music left" and tab.is_disabled("Undo")
}

test "a dance that starts in the middle of a drag ends the drag" {
  tab = open_game()
  move_to(tab, 7.3, 5.5)
  tab.pointer_down()
  tab.press("d")
  move_to(tab, 12.0, 5.5)
  for key in ["right", "backspace", "c", "ctrl+z"] { tab.press(key) }
  tab.pointer_up()
  tab.click("Stop")
  expect music(tab) == "3 bars of music left"
}

test "the arrow keys draw, and four presses make a beat" {
  tab = open_game()
  for key in ["right", "down", "right", "up", "up", "left"] {
    for _ in 0..4 { tab.press(key) }
  }

  wait(200ms)
  expect music(tab) == "2 bars of music left" and partner_shown(tab, 5.4, 3.9) == "broom"
  for _ in 0..3 { tab.press("backspace") }
  tab.click("Rub out")
  expect music(tab) == "2 bars and 1 beat of music left"
}

test "tiles that will be swept or muddied are marked so, and then shown so" {
  tab = open_game()
  draw(tab, [(7.3, 5.5)])
  wait(200ms)
  green = color_at(tab, 7.5, 4.31)
  expect (green.r, green.g, green.b) == (63, 141, 139)
  dance_through(tab, [])
  expect row_shown(tab, 4, to: 7) == "..s"

  enter(tab, "The Long Way")
  draw(tab, [(14.5, 5.5)])
  wait(200ms)
  brown = color_at(tab, 10.5, 4.31)
  expect (brown.r, brown.g, brown.b) == (138, 58, 34)
}

test "the meter has a piece for each bar, and empties from the right" {
  tab = open_game()
  draw(tab, [(9.7, 5.5)])
  for i, percent in [100, 100, 50, 0] {
    style = tab.attribute(css(".bars > :nth-child({i + 1}) > div"), "style") else ""
    expect style.contains("width: {percent}%")
  }
}

test "a drag that slides round a table and along a wall leaves the same floor at any speed" {
  set_time_limit(120s)
  tab = open_game("/#cake")
  moves = each(1, 12)
  corners = [(2.5, 5.5), (8.5, 3.5), (11.0, 1.0), (14.0, 1.0)]
  move_to(tab, 2.5, 5.5)
  tab.pointer_down()
  for i in 1..corners.size {
    ((x, y), (next_x, next_y)) = (corners[i - 1], corners[i])
    for move in 1..=moves {
      share = F64(move) / F64(moves)
      move_to(tab, x + (next_x - x) * share, y + (next_y - y) * share)
      wait(100ms)
    }
  }

  expect music(tab) == "8 bars and 1 beat of music left"
  expect tally(tab) == "1 shining, 0 swept, 3 muddy, 4 dusty"
}

test "a drag that runs off the floor and up the wall leaves the same floor at any speed" {
  set_time_limit(120s)
  tab = open_game("/#encore")
  moves = each(12, 1)
  move_to(tab, 8.5, 5.5)
  tab.pointer_down()
  for move in 1..=moves {
    share = F64(move) / F64(moves)
    move_to(tab, 8.5 + 6.0 * share, 5.5 - 7.8 * share)
  }

  expect tally(tab) == "6 shining, 15 swept, 20 muddy, 146 dusty"
}

test "a stroke that's undone by mistake can be brought back without a keyboard" {
  tab = open_game()
  draw(tab, [(2.5, 5.5), (12.45, 5.5)])
  expect tab.is_disabled("Redo")
  tab.tap("Undo")
  expect music(tab) == "4 bars of music left"
  tab.tap("Redo")
  expect music(tab) == "2 bars of music left" and tab.is_disabled("Redo")
}
