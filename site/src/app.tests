import test_tabs { css, role }
import ./player { dance_through, music, open_game }

with test_tabs

test "the help gives the points, and keys don't draw behind it" {
  tab = open_game()
  tab.click("How to play")
  expect tab.texts(css("dialog li"))[..3]
    == ["Broom, then mop: 100 points", "Broom only: 40 points", "Mop first: −50 points"]
  tab.press("right")
  tab.click("Shall we dance?")
  expect tab.count(role(:dialog)) == 0 and music(tab) == "4 bars of music left"
}

test "the help and The Long Way's advice teach bending" {
  tab = open_game("/#long-way")
  expect tab.has_text(css(".advice"), "take hold of the line by its second dot, and pull down")
  tab.click("How to play")
  for words in [
    "To bend the line",
    "Hold the previous dot",
    "Hold the next dot",
    "Put a bend back",
  ] {
    expect tab.has_text(role(:dialog), words)
  }
}

test "the help teaches twirling, and its key doesn't twirl behind it" {
  tab = open_game()
  tab.click("How to play")
  for words in ["Press Twirl to have them change places", "Twirl to change places"] {
    expect tab.has_text(role(:dialog), words)
  }

  tab.press("t")
  tab.click("Shall we dance?")
  expect music(tab) == "4 bars of music left"
}

test "pressing things at random breaks nothing" {
  set_time_limit(120s)
  tab = open_game()
  tab.set_frame_rate(2)
  dance_through(tab, [(14.5, 5.5)])
  tab.run_random_steps(40)
}
