import ./helpers { dusty_room, place_for, straight_line }
import ./steering

test "any line reads back as it was written" (presses: [(u8, u8); 5]) {
  var line = straight_line(dusty_room(), 1)
  for (x, y) in presses { steering.press(edit line, place_for(x, y)) }

  expect parse(dusty_room(), write(line)) == line
}

test "a line is refused where it would break the room's rules" {
  text = write(straight_line(dusty_room(), 60))
  expect parse(dusty_room(bars: 1), text) is none
  expect parse(dusty_room(tables: [Point { x: 8500, y: 5500 }]), text) is none
}

test "nonsense is refused, and so is turning on the spot" {
  expect parse(dusty_room(), each("", "!!", "5A", codec.base64_url([128, 128]))) is none
}
