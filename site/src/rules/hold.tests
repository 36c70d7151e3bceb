import ./helpers { dusty_room, straight_line }
import ./steering

const straight = straight_line(dusty_room(), 120)

fn held_by(x: Int, y: Int) -> Size? { under(straight, Point { x, y }) }

test held_by {
  5700, 5500   => 32
  5720, 5100   => 32
  5700, 6000   => 32
  5700, 6001   => none
  5750, 5500   => 33
  13_499, 5500 => 110
  13_500, 5500 => none
  2549, 5500   => none
  2550, 5500   => 1
}

test "where the line goes back over itself, the way back is held, even over the start" {
  var line = copy straight
  steering.press(edit line, Point { x: 0, y: 5500 })
  steering.press(edit line, Point { x: 1700, y: 8000 })
  expect under(line, Point { x: 11_500, y: 5500 }) == 150
  expect under(line, line.plan.start) == 240
}

test "the stretch is half a bar each way, or ends at the start or the tip" {
  expect stretch_around(straight, 32) == Stretch { from: 8, to: 56 }
  expect stretch_around(straight, 5) == Stretch { from: 0, to: 29 }
  expect stretch_around(straight, 112) == Stretch { from: 88, to: 120 }
}

test dot_before {
  120 => 112
  112 => 96
  17  => 16
  16  => none
  0   => none
}

test "the next dot is never the tip" {
  expect dot_after(straight, 96) == 112 and dot_after(straight, 111) == 112
  expect dot_after(straight, 112) is none
  expect dot_after(straight_line(dusty_room(), 112), 96) is none
}
