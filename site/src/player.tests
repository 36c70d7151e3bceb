// What a player does and sees, for the page's tests. Places are in tiles from the far left corner.
import test_tabs { BrowserTab, TestColor, css, open_tab, wait }
import ./rules/line { Line }
import ./rules/link

pub fn canvas() -> Text { css("#floor") }

pub fn open_game(address: Str = "/") -> BrowserTab {
  tab = open_tab(address)
  tab.set_frame_rate(10)
  tab
}

// The picture is 18 tiles wide, with half a tile to the left of the floor and 2.5 above it.
pub fn pixel(tab: BrowserTab, x: F64, y: F64) -> (F64, F64) {
  scale = tab.bounding_box(canvas()).width / 18.0
  ((x + 0.5) * scale, (y + 2.5) * scale)
}

pub fn color_at(tab: BrowserTab, x: F64, y: F64) -> TestColor {
  (left, top) = pixel(tab, x, y)
  tab.color_at(canvas(), left, top)
}

// Reads a row of tiles by their colors: `#` is gray dust, `*` is a golden shine, `s` is swept
// green, `m` is brown mud, and `.` is the blue of a tile that never had dust on it. By default it
// leaves out the ends of the row, where the couple may be standing in the way.
pub fn row_shown(tab: BrowserTab, row: Int, from: Int = 5, to: Int = 13) -> Text {
  wait(200ms)
  var marks = ""
  for column in from..=to { marks += tile_shown(tab, F64(column), F64(row)) }

  marks
}

// A track may lie over one corner of a tile, so three of them vote.
fn tile_shown(tab: BrowserTab, x: F64, y: F64) -> Text {
  first = mark_for(color_at(tab, x + 0.88, y + 0.88))
  if first == mark_for(color_at(tab, x + 0.12, y + 0.88)) { return first }
  mark_for(color_at(tab, x + 0.12, y + 0.12))
}

fn mark_for(color: TestColor) -> Text {
  if color.r > color.b + 100 { return "*" }
  if color.r > color.b + 10 and color.r < 135 { return "m" }
  if color.r > 100 { return "#" }
  if color.g > color.r + 30 and color.g > color.b - 18 { "s" } else { "." }
}

// Who stands here, going by the straw or the white strings.
pub fn partner_shown(tab: BrowserTab, x: F64, y: F64) -> Text {
  color = color_at(tab, x, y)
  if color.r > 200 and color.b < 130 { return "broom" }
  if color.r > 170 and color.b > 220 { "mop" } else { "nobody" }
}

pub fn move_to(tab: BrowserTab, x: F64, y: F64) {
  (left, top) = pixel(tab, x, y)
  tab.point_at(canvas(), left, top)
}

// Presses at the first place, and drags through the others.
pub fn pull(tab: BrowserTab, places: [(F64, F64)]) {
  for i, (x, y) in places {
    move_to(tab, x, y)
    if i == 0 { tab.pointer_down() }
  }
}

// The same, and then lets go.
pub fn draw(tab: BrowserTab, places: [(F64, F64)]) {
  pull(tab, places)
  tab.pointer_up()
}

// The Long Way, after one click on the far side of the floor.
pub fn open_straight_line() -> BrowserTab {
  tab = open_game("/#long-way")
  draw(tab, [(14.5, 5.5)])
  tab
}

// The line on the floor, going by what the page has saved for the room that's open.
pub fn line_of(tab: BrowserTab) -> Line {
  room = tab.address().strip_prefix("/#") else panic("no room is open")
  saved = tab.stored(:local, "lines") else panic("no line is saved")
  (_, some(rest)) = saved.cut_text("\"{room}\":\"") else panic("this room has no line")
  some(:dance(_, line)) = link.parse("{room}/{rest.cut('"').0}") else panic("the line is empty")
  line
}

pub fn tally(tab: BrowserTab) -> Text { tab.texts(css(".tally li")).join(", ") }
pub fn music(tab: BrowserTab) -> Text { tab.texts(css(".music p")).join("") }

// Clicks each of these places, and has the couple dance to the end of that line.
pub fn dance_through(tab: BrowserTab, places: [(F64, F64)]) {
  for place in places { draw(tab, [place]) }
  tab.click("Dance")
  tab.click("Skip to the end")
}

pub fn enter(tab: BrowserTab, room: Str) { tab.click(css("nav a", showing: room)) }

pub fn press_keys(tab: BrowserTab, key: Str, times: Int) {
  for _ in 0..times { tab.press(key) }
}
