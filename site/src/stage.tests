import test_tabs { BrowserTab, wait }
import ./player {
  canvas, color_at, draw, enter, move_to, open_game, open_straight_line, partner_shown, pixel,
  press_keys, pull, row_shown,
}

with test_tabs

test "the floor shows the room's dust, at any size" {
  tab = open_game()
  expect row_shown(tab, 4) == "..##...##"
  tab.resize(390, 800, pixel_ratio: 3.0)
  expect row_shown(tab, 4) == "..##...##"
}

test "the partners wait on opposite sides of the start" {
  tab = open_game()
  expect partner_shown(tab, 3.8, 5.5) == "broom" and partner_shown(tab, 1.2, 5.5) == "mop"
  expect partner_shown(tab, 2.5, 6.8) == "nobody"
}

// The second room's hint ends in a pink arrowhead here.
fn shows_hint(tab: BrowserTab) -> Bool {
  wait(200ms)
  color = color_at(tab, 14.5, 5.5)
  (color.r, color.g, color.b) == (255, 157, 181)
}

test "a hint shows only while it's asked for" {
  tab = open_game("/#long-way")
  expect not shows_hint(tab)
  tab.click("Hint")
  expect shows_hint(tab) and tab.attribute("Hint", "aria-pressed") == "true"
  tab.press("h")
  expect not shows_hint(tab)
}

test "the first room's hint shows without asking, and doesn't give away the next room's" {
  tab = open_game()
  expect tab.attribute("Hint", "aria-pressed") == "true"
  enter(tab, "The Long Way")
  expect not shows_hint(tab)
}

test "a puff of dust rises from a tile that's swept, unless the player wants less motion" {
  is_calm = each(false, true)
  tab = open_game()
  tab.set_reduced_motion(is_calm)
  draw(tab, [(7.3, 5.5)])
  tab.click("Dance")
  wait(1700ms)
  during = color_at(tab, 7.5, 3.9)
  wait(2s)
  expect (color_at(tab, 7.5, 3.9) == during) == is_calm
}

// Which of these places have the lime of a stretch that bends.
fn lit(tab: BrowserTab, places: [(F64, F64)]) -> List<Bool> {
  wait(200ms)
  places.map(((x, y)) => {
    color = color_at(tab, x, y)
    (color.r, color.g, color.b) == (200, 255, 122)
  })
}

test "a hovering mouse lights up the stretch that it would bend, and a finger leaves no light" {
  tab = open_straight_line()
  places = [(3.1, 5.5), (3.5, 5.5), (7.9, 5.5), (8.3, 5.5)]
  move_to(tab, 5.7, 5.9)
  expect lit(tab, places) == [false, true, true, false]
  move_to(tab, 5.7, 6.1)
  expect not lit(tab, places).has(true)
  move_to(tab, 5.7, 5.5)
  tab.hover("Dance")
  expect not lit(tab, places).has(true)

  (x, y) = pixel(tab, 5.7, 5.5)
  tab.finger_down(canvas(), x, y)
  tab.finger_move(canvas(), x, y + 40.0)
  tab.finger_move(canvas(), x, y)
  expect lit(tab, places) == [false, true, true, false]
  tab.finger_up()
  expect not lit(tab, places).has(true)
}

test "while a stretch is pulled, it's lit where it now is, and shows faintly where it was" {
  tab = open_straight_line()
  pull(tab, [(5.7, 5.5), (5.7, 7.9)])
  expect lit(tab, [(5.7, 7.9), (5.7, 5.5), (8.05, 5.5), (8.3, 5.5)]) == [true, false, true, false]
  (faint, mark) = (color_at(tab, 5.7, 5.5), color_at(tab, 10.65, 4.65))
  expect (mark.r, mark.g, mark.b) == (240, 184, 63)
  tab.pointer_up()
  wait(200ms)
  expect color_at(tab, 5.7, 5.5).r + 40 < faint.r < 180
}

test "a dot that the keys hold is lit" {
  tab = open_straight_line()
  press_keys(tab, "[", 6)
  expect lit(tab, [(3.1, 5.5), (3.5, 5.5), (5.7, 5.76), (8.3, 5.5)]) == [false, true, true, false]
}
