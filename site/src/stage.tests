import test_tabs { BrowserTab, wait }
import ./player { color_at, draw, enter, open_game, partner_shown, row_shown }

with test_tabs

test "the floor shows the room's dust, at any size" {
  tab = open_game()
  expect row_shown(tab, 4) == "..##...##"
  tab.resize(390, 800, pixel_ratio: 3.0)
  expect row_shown(tab, 4) == "..##...##"
}

test "the partners wait on opposite sides of the start" {
  tab = open_game()
  expect partner_shown(tab, 3.8, 5.5) == "broom" and partner_shown(tab, 1.2, 5.5) == "mop"
  expect partner_shown(tab, 2.5, 6.8) == "nobody"
}

// The second room's hint ends in a pink arrowhead here.
fn shows_hint(tab: BrowserTab) -> Bool {
  wait(200ms)
  color = color_at(tab, 14.5, 5.5)
  (color.r, color.g, color.b) == (255, 157, 181)
}

test "a hint shows only while it's asked for" {
  tab = open_game("/#long-way")
  expect not shows_hint(tab)
  tab.click("Hint")
  expect shows_hint(tab) and tab.attribute("Hint", "aria-pressed") == "true"
  tab.press("h")
  expect not shows_hint(tab)
}

test "the first room's hint shows without asking, and doesn't give away the next room's" {
  tab = open_game()
  expect tab.attribute("Hint", "aria-pressed") == "true"
  enter(tab, "The Long Way")
  expect not shows_hint(tab)
}

test "a puff of dust rises from a tile that's swept, unless the player wants less motion" {
  is_calm = each(false, true)
  tab = open_game()
  tab.set_reduced_motion(is_calm)
  draw(tab, [(7.3, 5.5)])
  tab.click("Dance")
  wait(1700ms)
  during = color_at(tab, 7.5, 3.9)
  wait(2s)
  expect (color_at(tab, 7.5, 3.9) == during) == is_calm
}
