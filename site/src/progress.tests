import test_tabs { BrowserTab, css, wait }
import ./player { dance_through, draw, enter, music, open_game, row_shown, tally }

with test_tabs

fn first_stars(tab: BrowserTab) -> Text { tab.name_of(css("nav a:first-child .stars")) }

test "a clean floor leads on to the next room, and its record outlasts a worse dance" {
  tab = open_game()
  expect first_stars(tab) == "0 of 3 stars" and tab.count(css(".best")) == 0
  dance_through(tab, [(14.5, 5.5)])
  tab.click("Next room")
  expect tab.texts(css("h2")) == ["2. The Long Way"] and row_shown(tab, 4) == "....###.."

  tab.back()
  tab.click("Clear")
  dance_through(tab, [(7.3, 5.5)])
  expect not tab.is_visible("Next room")
  tab.reload()
  expect first_stars(tab) == "3 of 3 stars" and tab.texts(css(".best")) == ["Best 440"]
}

test "a new visit begins in the first room that isn't clean" {
  tab = open_game()
  dance_through(tab, [(14.5, 5.5)])
  expect open_game(each("/", "/#no-such-room")).texts(css("h2")) == ["2. The Long Way"]
}

test "each room keeps its own line, and Undo can't bring another's" {
  tab = open_game()
  draw(tab, [(7.3, 5.5)])
  enter(tab, "The Long Way")
  expect music(tab) == "5 bars of music left" and tab.is_disabled("Undo")
  enter(tab, "First Steps")
  expect music(tab) == "3 bars of music left"
}

test "a dance that's left halfway wins nothing in either room" {
  tab = open_game()
  draw(tab, [(14.5, 5.5)])
  tab.click("Dance")
  wait(2s)
  enter(tab, "The Long Way")
  wait(2s)
  expect tally(tab) == "0 shining, 0 swept, 0 muddy, 3 dusty"
  expect first_stars(tab) == "0 of 3 stars" and tab.count(css(".best")) == 0
}

test "two tabs that dance at once keep both their records" {
  set_time_limit(120s)
  one = open_game()
  other = open_game("/#long-way")
  for tab in [one, other] {
    draw(tab, [(14.5, 5.5)])
    tab.click("Dance")
  }

  wait(4s)
  enter(one, "The Long Way")
  expect one.texts(css(".best")) == ["Best −150"] and first_stars(other) == "3 of 3 stars"
}

test "the encore has a score, but no stars" {
  tab = open_game("/#encore")
  expect tally(tab) == "0 shining, 0 swept, 0 muddy, 187 dusty"

  // The broom goes from (9.8, 5.5) to (10.03, 6.15), and touches four tiles. The mop goes from
  // (7.2, 5.5) to (7.77, 4.85), and touches five.
  tab.press("right")
  tab.press("d")
  wait(1s)
  expect tab.count(css(".verdict .stars")) == 0 and tab.is_visible("Change the line")
  expect tab.texts(css(".verdict li"))
    == ["4 swept 160", "5 muddy −250", "178 dusty 0", "Score −90"]
}

test "records that can't be read don't stop the game" {
  tab = open_game()
  tab.store(:local, "records", `{"by_room": {"first-steps": {"score": 1, "stars": 9}}}`)
  tab.reload()
  dance_through(tab, [(14.5, 5.5)])
  expect first_stars(tab) == "3 of 3 stars"
}

test "records from an earlier visit are shown, and a dance changes only its own room's" {
  tab = open_game()
  rug = `"rug":{"score":360,"stars":2}`
  tab.store(:local, "records", `{"by_room":{"first-steps":{"score":80,"stars":1},` + rug + "}}")
  tab.reload()
  expect first_stars(tab) == "1 of 3 stars" and tab.texts(css(".best")) == ["Best 80"]
  expect tab.name_of(css("nav a:nth-child(4) .stars")) == "2 of 3 stars"

  dance_through(tab, [(14.5, 5.5)])
  expect tab.stored(:local, "records")
    == `{"by_room":{"first-steps":{"score":440,"stars":3},` + rug + "}}"
}
