// The game on a phone that's held sideways.
import test_tabs { BoundingBox, BrowserTab, css, open_blank_tab, wait }
import ./player { canvas, dance_through, music, pixel }

with test_tabs

data Phone { tab: BrowserTab, width: F64, height: F64 }

fn open_phone(width: Int, height: Int) -> Phone {
  tab = open_blank_tab()
  tab.add_touch_screen()
  tab.resize(width, height)
  tab.visit("/#first-steps")
  tab.set_frame_rate(10)
  Phone { tab, width: F64(width), height: F64(height) }
}

fn Phone.shows(self, box: BoundingBox) -> Bool {
  box.x >= 0.0 and box.x + box.width <= @width and box.y >= 0.0 and box.y + box.height <= @height
}

// Swipes up or down, halfway between the picture and the right side of the screen.
fn Phone.swipe(self, distance: F64) {
  (page, picture) = (@tab.bounding_box(css("main")), @tab.bounding_box(canvas()))
  (x, y) = ((picture.x + picture.width + @width) / 2.0 - page.x, @height / 2.0 - page.y)
  @tab.finger_down(css("main"), x, y)
  @tab.finger_move(css("main"), x, y + distance)
  @tab.finger_up()
}

fn Phone.swipe_to(self, target: Str) {
  for _ in 0..8 {
    box = @tab.bounding_box(target)
    if @shows(box) { break }
    @swipe(if box.y < 0.0 { 100.0 } else { -100.0 })
  }

  expect @shows(@tab.bounding_box(target))
}

test "a small phone shows the whole picture, and swipes beside it reach the buttons" {
  set_time_limit(120s)
  (width, height) = each((568, 320), (640, 360), (667, 375))
  phone = open_phone(width, height)
  tab = phone.tab
  expect phone.shows(tab.bounding_box(canvas())) and not tab.overflows_horizontally(css("html"))
  (x, y) = pixel(tab, 14.5, 5.5)
  tab.finger_down(canvas(), x, y)
  tab.finger_up()
  for label in ["Undo", "How to play", "Dance"] {
    phone.swipe_to(label)
    expect phone.shows(tab.bounding_box(canvas()))
      and music(tab) == "1 bar and 1 beat of music left"
  }

  tab.tap("Dance")
  wait(5s)
  expect tab.texts(css(".verdict .total")) == ["Score 440"]
}

// Real screens, some with the browser's bars taken off, and each side of the style sheets' limits.
const screens: List<(Int, Int)> = [
  (568, 320), (568, 540), (592, 360), (640, 320), (640, 480), (640, 540), (641, 360), (667, 331),
  (700, 500), (701, 501), (720, 540), (740, 360), (780, 320), (844, 390), (932, 430), (1000, 320),
]

fn Phone.expect_a_fit(self) {
  expect not @tab.overflows_horizontally(css("html, .panel, nav, button"))
  picture = @tab.bounding_box(canvas())
  expect @shows(picture) and picture.width >= 300.0

  // Everything else has its place on the screen, and the picture leaves a hand's space to swipe in.
  expect picture.x + picture.width + 150.0 <= @width
  for box in @tab.bounding_boxes(css("button, nav a")) {
    expect @shows(BoundingBox { ..box, y: 0.0 }) and not box.overlaps(picture)
  }
}

test "every sideways screen has the whole picture in sight, at the page's top and at its end" {
  set_time_limit(120s)
  tab = open_phone(740, 360).tab
  if each(false, true) { dance_through(tab, [(14.5, 5.5)]) }
  for (width, height) in screens {
    tab.resize(width, height)
    phone = Phone { tab, width: F64(width), height: F64(height) }
    phone.expect_a_fit()
    tab.scroll_by(canvas(), 0.0, 2000.0)
    phone.expect_a_fit()
    expect tab.bounding_boxes(css("nav a, footer button")).all(box => phone.shows(box))
    tab.scroll_by(canvas(), 0.0, -2000.0)
  }
}
