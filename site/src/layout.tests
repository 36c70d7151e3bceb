// Where things are on each size of screen.
import test_tabs { BoundingBox, BrowserTab, css, open_blank_tab, wait }
import ./player { canvas, dance_through, draw, music, open_game, pixel, pull }
import ./rules/rooms

with test_tabs

type Side = above | beside | below

fn side_of(box: BoundingBox, other: BoundingBox) -> Side {
  if box.x >= other.x + other.width { return :beside }
  expect not box.overlaps(other)
  if box.y < other.y { :above } else { :below }
}

fn rows_of(tab: BrowserTab, selector: Str) -> Int {
  Set.of(tab.bounding_boxes(css(selector)).map(box => box.y.to_fixed(0))).size
}

// Where the panel is from the picture, and the tally from Dance. Then how many rows the tally has,
// and how many rows of buttons are under Dance.
fn layout_at(tab: BrowserTab, width: Int, height: Int) -> (Side, Side, Int, Int) {
  tab.resize(width, height)
  (
    side_of(tab.bounding_box(css(".panel")), tab.bounding_box(canvas())),
    side_of(tab.bounding_box(css(".tally")), tab.bounding_box("Dance")),
    rows_of(tab, ".tally li"),
    rows_of(tab, ".controls button:not(.main)"),
  )
}

test "one pixel of width or height takes the page from one layout to the next" {
  set_time_limit(120s)
  tab = open_game("/#long-way")
  expect layout_at(tab, 700, 900) == (:below, :above, 1, 2)
  expect layout_at(tab, 701, 900) == (:below, :above, 2, 3)
  expect layout_at(tab, 900, 500) == (:beside, :below, 2, 3)
  expect layout_at(tab, 900, 501) == (:beside, :above, 2, 3)
  expect layout_at(tab, 640, 541) == (:below, :below, 2, 3)
  expect layout_at(tab, 641, 541) == (:beside, :below, 2, 3)
}

data Phone { tab: BrowserTab, width: F64, height: F64 }

fn resized(tab: BrowserTab, width: Int, height: Int) -> Phone {
  tab.resize(width, height)
  Phone { tab, width: F64(width), height: F64(height) }
}

fn Phone.shows(self, box: BoundingBox) -> Bool {
  box.height > 0.0
    and box.x >= 0.0
    and box.x + box.width <= @width
    and box.y >= 0.0
    and box.y + box.height <= @height
}

test "the game fits a phone, held either way, and plays the same there" {
  (width, height) = each((360, 740), (740, 360))
  tab = open_game()
  tab.resize(width, height, pixel_ratio: 2.0)
  expect tab.bounding_box(canvas()).height <= F64(height)
  if height > width { expect tab.bounding_box("Dance").y < 600.0 }
  dance_through(tab, [(14.5, 5.5)])
  expect tab.texts(css(".verdict .total")) == ["Score 440"]
  expect not tab.overflows_horizontally(css("html"))
}

test "on an upright phone, the floor, the tally and the words about a bend are all in sight" {
  set_time_limit(120s)
  room = rooms.all[each(0..rooms.all.size)]
  tab = open_game("/#{room.id}")
  phone = resized(tab, 390, 760)
  floor = tab.bounding_box(canvas())
  (x, y) = (F64(room.plan.start.x) / 1000.0, F64(room.plan.start.y) / 1000.0)
  draw(tab, [(x, 2.0)])
  pull(tab, [(x, y - 2.0), (x, -2.0)])
  expect tab.count(css(".bend-note p")) == 2 and tab.bounding_box(canvas()) == floor
  for box in tab.bounding_boxes(css("#floor, .bend-note p, .tally li, .music, .controls .main")) {
    expect phone.shows(box)
  }

  // The words stay on the wall, which is the top 2.5 of the picture's 14 tiles.
  words = tab.bounding_box(css(".bend-note"))
  expect words.y >= floor.y and words.y + words.height <= floor.y + floor.height * 2.5 / 14.0
}

test "on an upright phone, Twirl is in sight with the floor, the tally and Dance" {
  set_time_limit(120s)
  tab = open_game()
  phone = resized(tab, 390, 760)
  for room in rooms.all {
    tab.visit("/#{room.id}")
    tab.tap("Twirl")
    expect tab.is_enabled("Dance")
    others = tab.bounding_boxes(css("#floor, .tally li, .controls .main"))
    for box in others + [tab.bounding_box("Twirl")] { expect phone.shows(box) }
  }
}

fn open_phone(width: Int, height: Int) -> Phone {
  tab = open_blank_tab()
  tab.add_touch_screen()
  phone = resized(tab, width, height)
  tab.visit("/#first-steps")
  tab.set_frame_rate(10)
  phone
}

// Swipes up or down, halfway between the picture and the right side of the screen.
fn Phone.swipe(self, distance: F64) {
  (page, picture) = (@tab.bounding_box(css("main")), @tab.bounding_box(canvas()))
  (x, y) = ((picture.x + picture.width + @width) / 2.0 - page.x, @height / 2.0 - page.y)
  @tab.finger_down(css("main"), x, y)
  @tab.finger_move(css("main"), x, y + distance)
  @tab.finger_up()
}

fn Phone.swipe_to(self, target: Str) {
  for _ in 0..8 {
    box = @tab.bounding_box(target)
    if @shows(box) { break }
    @swipe(if box.y < 0.0 { 100.0 } else { -100.0 })
  }

  expect @shows(@tab.bounding_box(target))
}

test "a small phone shows the whole picture, and swipes beside it reach the buttons" {
  set_time_limit(120s)
  (width, height) = each((568, 320), (640, 360), (667, 375))
  phone = open_phone(width, height)
  tab = phone.tab
  expect phone.shows(tab.bounding_box(canvas())) and not tab.overflows_horizontally(css("html"))
  (x, y) = pixel(tab, 14.5, 5.5)
  tab.finger_down(canvas(), x, y)
  tab.finger_up()
  for label in ["Undo", "How to play", "Dance"] {
    phone.swipe_to(label)
    expect phone.shows(tab.bounding_box(canvas()))
      and music(tab) == "1 bar and 1 beat of music left"
  }

  tab.tap("Dance")
  wait(5s)
  expect tab.texts(css(".verdict .total")) == ["Score 440"]
}

// Real screens, some with the browser's bars taken off, and each side of the style sheets' limits.
const screens: List<(Int, Int)> = [
  (568, 320), (568, 540), (592, 360), (640, 320), (640, 480), (640, 540), (641, 360), (667, 331),
  (700, 500), (701, 501), (720, 540), (740, 360), (780, 320), (844, 390), (932, 430), (1000, 320),
]

fn Phone.expect_a_fit(self) {
  expect not @tab.overflows_horizontally(css("html, .panel, nav, button"))
  picture = @tab.bounding_box(canvas())
  expect @shows(picture) and picture.width >= 300.0

  // Everything else has its place on the screen, and the picture leaves a hand's space to swipe in.
  expect picture.x + picture.width + 150.0 <= @width
  for box in @tab.bounding_boxes(css("button, nav a")) {
    expect @shows(BoundingBox { ..box, y: 0.0 }) and not box.overlaps(picture)
  }
}

test "every sideways screen has the whole picture in sight, at the page's top and at its end" {
  set_time_limit(120s)
  tab = open_phone(740, 360).tab
  if each(false, true) { dance_through(tab, [(14.5, 5.5)]) }
  for (width, height) in screens {
    phone = resized(tab, width, height)
    phone.expect_a_fit()
    tab.scroll_by(canvas(), 0.0, 2000.0)
    phone.expect_a_fit()
    expect tab.bounding_boxes(css("nav a, footer button")).all(box => phone.shows(box))
    tab.scroll_by(canvas(), 0.0, -2000.0)
  }
}
