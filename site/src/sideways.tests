// The game on a phone that's held sideways.
import test_tabs { BoundingBox, BrowserTab, css, open_blank_tab, wait }
import ./player { canvas, music, pixel }

with test_tabs

data Phone { tab: BrowserTab, width: F64, height: F64 }

fn open_phone(width: Int, height: Int) -> Phone {
  tab = open_blank_tab()
  tab.add_touch_screen()
  tab.resize(width, height)
  tab.visit("/#first-steps")
  tab.set_frame_rate(10)
  Phone { tab, width: F64(width), height: F64(height) }
}

fn Phone.shows(self, box: BoundingBox) -> Bool {
  box.x >= 0.0 and box.x + box.width <= @width and box.y >= 0.0 and box.y + box.height <= @height
}

// Swipes up or down, halfway between the picture and the right side of the screen.
fn Phone.swipe(self, distance: F64) {
  (page, picture) = (@tab.bounding_box(css("main")), @tab.bounding_box(canvas()))
  (x, y) = ((picture.x + picture.width + @width) / 2.0 - page.x, @height / 2.0 - page.y)
  @tab.finger_down(css("main"), x, y)
  @tab.finger_move(css("main"), x, y + distance)
  @tab.finger_up()
}

fn Phone.swipe_to(self, target: Str) {
  for _ in 0..8 {
    box = @tab.bounding_box(target)
    if @shows(box) { break }
    @swipe(if box.y < 0.0 { 100.0 } else { -100.0 })
  }

  expect @shows(@tab.bounding_box(target))
}

test "a small phone shows the whole picture, and swipes beside it reach the buttons" {
  set_time_limit(120s)
  (width, height) = each((568, 320), (640, 360), (667, 375))
  phone = open_phone(width, height)
  tab = phone.tab
  expect phone.shows(tab.bounding_box(canvas())) and not tab.overflows_horizontally(css("html"))
  (x, y) = pixel(tab, 14.5, 5.5)
  tab.finger_down(canvas(), x, y)
  tab.finger_up()
  for label in ["Undo", "How to play", "Dance"] {
    phone.swipe_to(label)
    expect phone.shows(tab.bounding_box(canvas()))
      and music(tab) == "1 bar and 1 beat of music left"
  }

  tab.tap("Dance")
  wait(5s)
  expect tab.texts(css(".verdict .total")) == ["Score 440"]
}
