import test_tabs { css, role }
import ./player { dance_through, music, open_game }

with test_tabs

test "the help gives the points, and keys don't draw behind it" {
  tab = open_game()
  tab.click("How to play")
  expect tab.texts(css("dialog li"))[..3]
    == ["Broom, then mop: 100 points", "Broom only: 40 points", "Mop first: −50 points"]
  tab.press("right")
  tab.click("Shall we dance?")
  expect tab.count(role(:dialog)) == 0 and music(tab) == "4 bars of music left"
}

test "the game fits a phone, held either way, and plays the same there" {
  (width, height) = each((360, 740), (740, 360))
  tab = open_game()
  tab.resize(width, height, pixel_ratio: 2.0)
  expect tab.bounding_box(player.canvas()).height <= F64(height)
  if height > width { expect tab.bounding_box("Dance").y < 600.0 }
  dance_through(tab, [(14.5, 5.5)])
  expect tab.texts(css(".verdict .total")) == ["Score 440"]
  expect not tab.overflows_horizontally(css("html"))
}

test "pressing things at random breaks nothing" {
  set_time_limit(120s)
  tab = open_game()
  tab.set_frame_rate(2)
  dance_through(tab, [(14.5, 5.5)])
  tab.run_random_steps(40)
}
