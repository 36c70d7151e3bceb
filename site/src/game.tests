import test_tabs { BrowserTab, becomes_true, css, role, wait }
import ./player { dance_through, draw, move_to, music, open_game, partner_shown, row_shown, tally }

with test_tabs

fn receipt(tab: BrowserTab) -> List<Text> { tab.texts(css(".verdict li")) }

test "the tiles change as the couple pass, and the score comes at the end" {
  tab = open_game()
  expect tab.is_disabled("Dance")
  draw(tab, [(14.5, 5.5)])
  tab.click("Dance")
  expect row_shown(tab, 4) == "..##...##"

  wait(1200ms)
  expect tally(tab) == "0 shining, 2 swept, 0 muddy, 2 dusty"
  expect music(tab) == "3 bars of music left"
  wait(800ms)
  expect tally(tab) == "2 shining, 0 swept, 0 muddy, 2 dusty" and receipt(tab).is_empty()

  // The line took 120 of the 192 steps, which leaves four whole beats.
  wait(2s)
  expect receipt(tab) == ["4 shining 400", "4 beats to spare 40", "Score 440"]
  expect tab.name_of(css(".verdict .stars")) == "3 of 3 stars"
  expect row_shown(tab, 4, to: 12) == "..**...*"
  expect partner_shown(tab, 13.2, 5.5) == "broom" and partner_shown(tab, 15.8, 5.5) == "mop"
}

test "a click on the head of the first room's arrow scores as README.md says" {
  tab = open_game()
  draw(tab, [(15.0, 5.5)])
  expect tally(tab) == "4 shining, 0 swept, 0 muddy, 0 dusty"
  dance_through(tab, [])
  expect receipt(tab) == ["4 shining 400", "4 beats to spare 40", "Score 440"]
  expect tab.name_of(css(".verdict .stars")) == "3 of 3 stars" and tab.is_visible("Next room")
}

test "half a bar more on the way lets the mop arrive first" {
  tab = open_game()
  for place in [(2.5, 6.7), (2.5, 5.5), (14.5, 5.5)] { draw(tab, [place]) }
  tab.click("Dance")
  wait(1s)
  tab.click("Skip to the end")
  expect receipt(tab) == ["4 muddy −200", "Score −200"]
  expect tab.name_of(css(".verdict .stars")) == "0 of 3 stars"
  expect tab.is_visible("The mop cut in. A longer approach changes who’s first.")
  expect row_shown(tab, 4, to: 12) == "..mm...m"
}

test "stopping puts the dust back, and keeps the line" {
  tab = open_game()
  draw(tab, [(14.5, 5.5)])
  tab.click("Dance")
  wait(2500ms)
  tab.click("Stop")
  wait(2s)
  expect row_shown(tab, 4, to: 9) == "..##." and receipt(tab).is_empty()
  expect music(tab) == "1 bar and 1 beat of music left"

  tab.click("Dance")
  expect tally(tab) == "0 shining, 0 swept, 0 muddy, 4 dusty"
}

test "the line can't be drawn on while it's danced or judged" {
  tab = open_game()
  draw(tab, [(7.3, 5.5)])
  tab.click("Dance")
  draw(tab, [(9.0, 8.0), (12.0, 8.0)])
  wait(2s)
  draw(tab, [(9.0, 3.0), (12.0, 3.0)])
  expect receipt(tab) == ["2 swept 80", "2 dusty 0", "Score 80"]

  tab.click("Watch again")
  wait(2s)
  expect receipt(tab) == ["2 swept 80", "2 dusty 0", "Score 80"]
  tab.click("Change the line")
  expect music(tab) == "3 bars of music left"
}

test "a double click on Dance doesn't skip the dance" {
  tab = open_game()
  draw(tab, [(14.5, 5.5)])
  tab.double_click("Dance")
  expect tab.is_visible("Skip to the end")
}

test "half a bar into the dance, the partners are seen to have changed sides" {
  tab = open_game()
  draw(tab, [(14.5, 5.5)])
  tab.click("Dance")
  expect becomes_true(1s, () => {
    partner_shown(tab, 3.6, 5.45) == "broom" and partner_shown(tab, 6.2, 5.45) == "mop"
  })
}

test "a floor that's all swept earns two stars, no bonus, and the next room" {
  tab = open_game()
  dance_through(tab, [(12.1, 5.5)])
  expect receipt(tab) == ["2 shining 200", "2 swept 80", "Score 280"]
  expect tab.name_of(css(".verdict .stars")) == "2 of 3 stars" and tab.is_visible("Next room")
}
