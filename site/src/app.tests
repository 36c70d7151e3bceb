import test_tabs { BoundingBox, BrowserTab, css, role }
import ./player { dance_through, draw, music, open_game, pull }
import ./rules/rooms

with test_tabs

test "the help gives the points, and keys don't draw behind it" {
  tab = open_game()
  tab.click("How to play")
  expect tab.texts(css("dialog li"))[..3]
    == ["Broom, then mop: 100 points", "Broom only: 40 points", "Mop first: −50 points"]
  tab.press("right")
  tab.click("Shall we dance?")
  expect tab.count(role(:dialog)) == 0 and music(tab) == "4 bars of music left"
}

test "the help and The Long Way's advice teach bending" {
  tab = open_game("/#long-way")
  expect tab.has_text(css(".advice"), "take hold of the line by its second dot, and pull down")
  tab.click("How to play")
  for words in [
    "To bend the line",
    "Hold the previous dot",
    "Hold the next dot",
    "Put a bend back",
  ] {
    expect tab.has_text(role(:dialog), words)
  }
}

test "the help teaches twirling, and its key doesn't twirl behind it" {
  tab = open_game()
  tab.click("How to play")
  for words in ["Press Twirl to have them change places", "Twirl to change places"] {
    expect tab.has_text(role(:dialog), words)
  }

  tab.press("t")
  tab.click("Shall we dance?")
  expect music(tab) == "4 bars of music left"
}

test "the game fits a phone, held either way, and plays the same there" {
  (width, height) = each((360, 740), (740, 360))
  tab = open_game()
  tab.resize(width, height, pixel_ratio: 2.0)
  expect tab.bounding_box(player.canvas()).height <= F64(height)
  if height > width { expect tab.bounding_box("Dance").y < 600.0 }
  dance_through(tab, [(14.5, 5.5)])
  expect tab.texts(css(".verdict .total")) == ["Score 440"]
  expect not tab.overflows_horizontally(css("html"))
}

test "on an upright phone, the floor, the tally and the words about a bend are all in sight" {
  set_time_limit(120s)
  room = rooms.all[each(0..rooms.all.size)]
  tab = open_game("/#{room.id}")
  tab.resize(390, 760)
  floor = tab.bounding_box(player.canvas())
  (x, y) = (F64(room.plan.start.x) / 1000.0, F64(room.plan.start.y) / 1000.0)
  draw(tab, [(x, 2.0)])
  pull(tab, [(x, y - 2.0), (x, -2.0)])
  expect tab.count(css(".bend-note p")) == 2 and tab.bounding_box(player.canvas()) == floor
  for box in tab.bounding_boxes(css("#floor, .bend-note p, .tally li, .music, .controls .main")) {
    expect box.x >= 0.0 and box.x + box.width <= 390.0
    expect box.y >= 0.0 and box.y + box.height <= 760.0 and box.height > 0.0
  }

  // The words stay on the wall, which is the top 2.5 of the picture's 14 tiles.
  words = tab.bounding_box(css(".bend-note"))
  expect words.y >= floor.y and words.y + words.height <= floor.y + floor.height * 2.5 / 14.0
}

test "on an upright phone, Twirl is in sight with the floor, the tally and Dance" {
  set_time_limit(120s)
  tab = open_game()
  tab.resize(390, 760)
  for room in rooms.all {
    tab.visit("/#{room.id}")
    tab.tap("Twirl")
    expect tab.is_enabled("Dance")
    others = tab.bounding_boxes(css("#floor, .tally li, .controls .main"))
    for box in others + [tab.bounding_box("Twirl")] {
      expect box.x >= 0.0 and box.x + box.width <= 390.0
      expect box.y >= 0.0 and box.y + box.height <= 760.0 and box.height > 0.0
    }
  }
}

type Side = above | beside | below

fn side_of(box: BoundingBox, other: BoundingBox) -> Side {
  if box.x >= other.x + other.width { return :beside }
  expect not box.overlaps(other)
  if box.y < other.y { :above } else { :below }
}

fn rows_of(tab: BrowserTab, selector: Str) -> Int {
  Set.of(tab.bounding_boxes(css(selector)).map(box => box.y.to_fixed(0))).size
}

// Where the panel is from the picture, and the tally from Dance. Then how many rows the tally has,
// and how many rows of buttons are under Dance.
fn layout_at(tab: BrowserTab, width: Int, height: Int) -> (Side, Side, Int, Int) {
  tab.resize(width, height)
  (
    side_of(tab.bounding_box(css(".panel")), tab.bounding_box(player.canvas())),
    side_of(tab.bounding_box(css(".tally")), tab.bounding_box("Dance")),
    rows_of(tab, ".tally li"),
    rows_of(tab, ".controls button:not(.main)"),
  )
}

test "one pixel of width or height takes the page from one layout to the next" {
  set_time_limit(120s)
  tab = open_game("/#long-way")
  expect layout_at(tab, 700, 900) == (:below, :above, 1, 2)
  expect layout_at(tab, 701, 900) == (:below, :above, 2, 3)
  expect layout_at(tab, 900, 500) == (:beside, :below, 2, 3)
  expect layout_at(tab, 900, 501) == (:beside, :above, 2, 3)
  expect layout_at(tab, 640, 541) == (:below, :below, 2, 3)
  expect layout_at(tab, 641, 541) == (:beside, :below, 2, 3)
}

test "pressing things at random breaks nothing" {
  set_time_limit(120s)
  tab = open_game()
  tab.set_frame_rate(2)
  dance_through(tab, [(14.5, 5.5)])
  tab.run_random_steps(40)
}
