import test_tabs { BrowserTab, css, open_tab, wait }
import ./paint/shapes
import ./player {
  canvas, dance_through, draw, line_of, move_to, music, open_game, open_straight_line,
  partner_shown, pixel, press_keys, pull, tally,
}
import ./rules/grid { Point }
import ./rules/helpers { bent, clicked, long_way, straight }

with test_tabs

const approach = clicked(long_way.plan, [(5500, 5500)])

fn open_approach() -> BrowserTab {
  tab = open_game("/#long-way")
  draw(tab, [(5.5, 5.5)])
  tab
}

test "one twirl wins The Long Way, and its link scores the same and can't be twirled" {
  set_time_limit(120s)
  tab = open_approach()
  tab.click("Twirl")
  draw(tab, [(14.5, 5.5)])
  expect music(tab) == "2 bars of music left"
  expect tally(tab) == "3 shining, 0 swept, 0 muddy, 0 dusty"
  dance_through(tab, [])
  receipt: List<Text> = ["3 shining 300", "6 beats to spare 60", "Score 360"]
  expect tab.name_of(css(".verdict .stars")) == "3 of 3 stars"
  expect tab.texts(css(".verdict li")) == receipt

  tab.click("Copy link")
  link = tab.copied() else panic("nothing was copied")
  address = "/#{link.cut('#').1 else ""}"
  tab.close()
  friend = open_tab(address, browser: "friend")
  friend.set_frame_rate(10)
  for is_dancing in [true, false] {
    expect friend.is_visible("Skip to the end") == is_dancing and not friend.is_visible("Twirl")
    friend.press("t")
    wait(5s)
  }

  expect friend.texts(css(".verdict li")) == receipt
  friend.click("Copy link")
  expect (friend.copied() else "").ends_with(address)
}

test "two twirls change the partners back, and each is a step of Undo" {
  tab = open_approach()
  tab.double_click("Twirl")
  draw(tab, [(14.5, 5.5)])
  expect music(tab) == "1 bar and 1 beat of music left"
  expect tally(tab) == "0 shining, 0 swept, 3 muddy, 0 dusty"
  for steps in [78, 54, 30] {
    tab.click("Undo")
    expect line_of(tab).steps() == steps
  }
}

test "a twirl at the start swaps the partners before anything is drawn" {
  tab = open_game()
  wait(200ms)
  expect partner_shown(tab, 3.8, 5.5) == "broom" and partner_shown(tab, 1.2, 5.5) == "mop"
  expect tab.is_disabled("Dance") and tab.is_enabled("Twirl")
  tab.press("t")
  wait(200ms)
  expect partner_shown(tab, 3.8, 5.5) == "mop" and partner_shown(tab, 1.2, 5.5) == "broom"
  expect line_of(tab).tip() == Point { x: 2500, y: 5500 } and tab.is_enabled("Dance")
  expect music(tab) == "3 bars and 1 beat of music left"
  draw(tab, [(14.5, 5.5)])
  expect tally(tab) == "0 shining, 0 swept, 4 muddy, 0 dusty"

  tab.click("Clear")
  draw(tab, [(14.5, 5.5)])
  expect tally(tab) == "4 shining, 0 swept, 0 muddy, 0 dusty"
}

test "a key that's held adds one twirl, which Undo, Redo and a reload treat like any line" {
  set_time_limit(120s)
  key = each("t", "enter")
  tab = open_approach()
  if key == "enter" { tab.focus("Twirl") }
  tab.key_down(key)
  for _ in 0..3 { tab.key_repeat(key) }
  tab.key_up(key)
  expect music(tab) == "3 bars and 2 beats of music left"
  twirled = line_of(tab)
  expect twirled.steps() == 54
  tab.click("Undo")
  expect line_of(tab) == approach
  tab.click("Redo")
  expect line_of(tab) == twirled
  tab.reload()
  expect music(tab) == "3 bars and 2 beats of music left" and line_of(tab) == twirled
}

test "a bend that's under way is kept first, as its own step" {
  set_time_limit(120s)
  tab = open_straight_line()
  if each(true, false) {
    press_keys(tab, "[", 6)
    press_keys(tab, "down", 24)
  } else {
    pull(tab, [(5.7, 5.5), (5.7, 7.9)])
  }

  tab.press("t")
  twirled = line_of(tab)
  expect twirled.steps() == bent.steps() + 24 and twirled.points[..=bent.steps()] == bent.points
  expect twirled.tip() == Point { x: 14_500, y: 5500 }
  move_to(tab, 5.7, 3.0)
  tab.press("escape")
  expect line_of(tab) == twirled
  for line in [bent, straight] {
    tab.press("ctrl+z")
    expect line_of(tab) == line
  }
}

test "a drag that's under way is kept first, as its own step, and ends there" {
  tab = open_game("/#long-way")
  pull(tab, [(2.5, 5.5), (5.85, 5.5)])
  tab.press("t")
  move_to(tab, 12.0, 5.5)
  tab.pointer_up()
  expect line_of(tab).steps() == 54 and line_of(tab).tip() == approach.tip()
  tab.click("Undo")
  expect line_of(tab) == approach
  tab.click("Undo")
  expect music(tab) == "5 bars of music left" and tab.is_disabled("Undo")
}

test "a press that could still be a click neither clicks nor bends, once a twirl has ended it" {
  tab = open_straight_line()
  pull(tab, [(8.5, 5.5), (8.5, 5.65)])
  tab.press("t")
  tab.pointer_up()
  line = line_of(tab)
  expect line.steps() == 144 and line.points[..=120] == straight.points
  expect line.tip() == straight.tip()
  tab.click("Undo")
  expect line_of(tab) == straight
  tab.click("Undo")
  expect music(tab) == "5 bars of music left" and tab.is_disabled("Undo")
}

test "a twirl is rubbed out a little at a time by the button, or whole by a drag back past it" {
  tab = open_approach()
  tab.press("t")
  twirled = line_of(tab)
  tab.click("Rub out")
  expect line_of(tab).points == twirled.points[..=50]
  tab.click("Undo")

  draw(tab, [(5.3, 5.5), (9.45, 5.5)])
  expect line_of(tab).steps() == 90 and line_of(tab).points[..=54] == twirled.points
  draw(tab, [(9.1, 5.5), (4.5, 5.5)])
  expect line_of(tab).points == approach.points[..=20]
}

test "a twirl that's partly rubbed out is just a loop, which a drag has to go back round" {
  set_time_limit(120s)
  tab = open_approach()
  for key in ["t", "backspace"] { tab.press(key) }
  looped = line_of(tab)
  expect looped.steps() == 50
  draw(tab, [shapes.in_tiles(looped.tip()), (2.5, 5.5)])
  expect line_of(tab).steps() == 73 and line_of(tab).points[..=49] == looped.points[..=49]

  tab.click("Undo")
  draw(tab, looped.points.reversed().map(shapes.in_tiles))
  expect music(tab) == "5 bars of music left" and tab.is_disabled("Clear")
}

fn draw_by_finger(tab: BrowserTab, places: [(F64, F64)]) {
  for i, (x, y) in places {
    (left, top) = pixel(tab, x, y)
    if i == 0 { tab.finger_down(canvas(), left, top) } else { tab.finger_move(canvas(), left, top) }
  }

  tab.finger_up()
}

test "dragging back rubs a twirl out, by mouse or by finger, round its loop or straight past it" {
  set_time_limit(120s)
  tab = open_approach()
  tab.press("t")
  draw(tab, [(14.5, 5.5)])
  round: List<(F64, F64)> = [
    (14.5, 5.5), (5.5, 5.5), (5.1, 5.7), (5.1, 6.2), (5.5, 6.4), (5.9, 6.2), (5.9, 5.7), (5.5, 5.5),
    (2.5, 5.5),
  ]

  for way_back in [round, [(14.5, 5.5), (2.5, 5.5)]] {
    for is_finger in [false, true] {
      if is_finger { draw_by_finger(tab, way_back) } else { draw(tab, way_back) }
      expect music(tab) == "5 bars of music left" and tab.is_disabled("Clear")
      tab.click("Undo")
      expect music(tab) == "2 bars of music left"
      expect tally(tab) == "3 shining, 0 swept, 0 muddy, 0 dusty"
    }
  }
}

test "a twirl just after a sharp corner is dragged off with the corner" {
  set_time_limit(120s)
  tab = open_game("/#first-steps")
  draw(tab, [(8.5, 5.5)])
  corner: (F64, F64)? = each(some((8.2, 5.2)), some((8.25, 5.1)), none)
  if corner is some(place) { draw(tab, [place]) } else { tab.press("left") }
  tab.press("t")
  draw(tab, [shapes.in_tiles(line_of(tab).tip()), (8.5, 5.5), (5.5, 5.5)])
  expect line_of(tab).points == approach.points
  expect music(tab) == "3 bars and 1 beat of music left"
}

test "a drag draws on from a twirl, even straight across its loop" {
  set_time_limit(120s)
  tab = open_approach()
  tab.press("t")
  twirled = line_of(tab)
  for (to, tip) in [((5.5, 8.5), (5.5, 8.1)), ((5.5, 2.5), (5.5, 2.9)), ((8.5, 5.5), (8.1, 5.5))] {
    draw(tab, [(5.5, 5.5), to])
    expect line_of(tab).steps() == 80 and line_of(tab).points[..=54] == twirled.points
    expect shapes.in_tiles(line_of(tab).tip()) == tip
    expect music(tab) == "3 bars and 1 beat of music left"
    tab.click("Undo")
  }
}

test "a twirl in the encore sweeps and mops, just as its forecast says" {
  tab = open_game("/#encore")
  tab.click("Twirl")
  expect tally(tab) == "2 shining, 10 swept, 6 muddy, 169 dusty"
  dance_through(tab, [])
  expect tab.texts(css(".verdict li"))
    == ["2 shining 200", "10 swept 400", "6 muddy −300", "169 dusty 0", "Score 300"]
}

test "with less than half a bar of music, there's no twirl and no step to undo" {
  tab = open_game()
  press_keys(tab, "t", 7)
  expect tab.is_enabled("Twirl")
  tab.press("right")
  expect tab.is_disabled("Twirl")
  tab.press("t")
  expect line_of(tab).steps() == 172
  for key in ["ctrl+z", "t"] { tab.press(key) }
  expect music(tab) == "The music has run out" and tab.is_disabled("Twirl")
}

test "there's no twirling during the player's own dance, or after it" {
  tab = open_approach()
  expect tab.is_visible("Twirl")
  for button in ["Dance", "Skip to the end"] {
    tab.click(button)
    expect not tab.is_visible("Twirl")
    tab.press("t")
  }

  tab.click("Change the line")
  expect line_of(tab) == approach
}
