import test_tabs { css, open_tab, wait }
import ./player { dance_through, draw, enter, music, open_game }

with test_tabs

fn link_to_a_perfect_dance() -> Text {
  tab = open_tab("/", browser: "friend")
  tab.set_frame_rate(1)
  dance_through(tab, [(14.5, 5.5)])
  tab.click("Copy link")
  link = tab.copied() else panic("nothing was copied")
  tab.close()
  (page, fragment) = link.cut('#')
  expect page.starts_with("http") and page.ends_with("/")
  "/#{fragment else ""}"
}

test "a link plays its dance, which wins nothing for the person who watches" {
  tab = open_game(link_to_a_perfect_dance())
  expect tab.is_visible("Skip to the end")
  wait(4s)
  expect tab.texts(css(".verdict .total")) == ["Score 440"] and tab.count(css(".best")) == 0
  tab.click("Try it yourself")
  expect music(tab) == "4 bars of music left" and tab.address() == "/#first-steps"

  dance_through(tab, [(7.3, 5.5)])
  expect tab.texts(css(".best")) == ["Best 80"]
}

test "watching a friend's dance doesn't lose the player's own line" {
  tab = open_game(link_to_a_perfect_dance())
  tab.click("Stop")
  draw(tab, [(7.3, 5.5)])
  tab.back()
  tab.click("Stop")
  expect music(tab) == "3 bars of music left"
}

test "a friend's dance wins nothing when it's skipped or watched again, and can be passed on" {
  address = link_to_a_perfect_dance()
  tab = open_game(address)
  for button in ["Skip to the end", "Watch again", "Skip to the end", "Copy link"] {
    tab.click(button)
  }

  expect (tab.copied() else "").ends_with(address)
  enter(tab, "The Long Way")
  enter(tab, "First Steps")
  expect music(tab) == "4 bars of music left" and tab.stored(:local, "records") is none
}

test "a damaged link says so, and opens its room" {
  tab = open_game("/#cake/oops")
  expect tab.is_visible("That link’s dance couldn’t be read, but here’s its room.")
  expect tab.texts(css("h2")) == ["5. Cake Crumbs"] and tab.address() == "/#cake"
}

test "the finished floor can be saved as a picture" {
  tab = open_game()
  dance_through(tab, [(14.5, 5.5)])
  tab.click("Save picture")
  wait(500ms)
  expect tab.downloads().map(file => file.name) == ["waltz-first-steps.png"]
  expect tab.downloads()[0].body[1..4] == "PNG".bytes
}
