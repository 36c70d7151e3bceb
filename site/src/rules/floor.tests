import math { tau }
import ./grid { Point }
import ./helpers { dusty_room, long_way, straight_line }
import ./steering
import ./twirl

fn wander(edit line: Line, degrees: Int, steps: Int) {
  angle = F64(degrees) * tau / 360.0
  dx = (100.0 * angle.cos()).round().to_int_clamped(-100, 100)
  dy = (100.0 * angle.sin()).round().to_int_clamped(-100, 100)
  for _ in 0..steps {
    _ = line.step_to(Point { x: line.tip().x + dx, y: line.tip().y + dy })
  }
}

test "before the dance, the floor is as the guests left it" {
  expect partway(straight_line(dusty_room(), 96), 0) == dusty_room().tiles
}

test "an approach that's half a bar longer changes who arrives first" {
  direct = straight_line(dusty_room(), 128)
  var longer = Line(dusty_room())
  wander(edit longer, 90, 12)
  wander(edit longer, 270, 12)
  wander(edit longer, 0, 128)
  expect longer.tip() == direct.tip()

  (one, other) = (at_end(direct), at_end(longer))
  var swapped = 0
  for index in 0..187 {
    if index % 17 < 5 or one[index] == :dusty { continue }
    expect (one[index] == :muddy) != (other[index] == :muddy)
    swapped += 1
  }

  expect swapped > 30
}

// The three dusty tiles of The Long Way, after a click here and another at the far end.
fn long_way_by(x: Int, y: Int) -> List<Tile> {
  var line = Line(long_way.plan)
  steering.press(edit line, Point { x, y })
  steering.press(edit line, Point { x: 14_500, y: 5500 })
  at_end(line)[77..80]
}

test "a mop that crosses a dusty corner between two steps muddies the tile" {
  expect long_way_by(3100, 6900) == [:muddy, :shining, :shining]
}

test "a broom that crosses a dusty corner between two steps saves the tile from the mop" {
  expect long_way_by(4000, 3000) == [:muddy, :shining, :swept]
}

// Where the broom and the mop are at each thousandth of a tile along the line.
fn tracks(line: Line) -> List<(Point, Point)> {
  List.filled_by(line.length() + 1, distance => {
    (step, part) = (distance / 100, distance % 100)
    next = min(step + 1, line.steps())
    hands = mix(line.points[step], line.points[next], part)
    arm = mix(arm_at(step), arm_at(next), part)
    (
      Point { x: hands.x + arm.x, y: hands.y + arm.y },
      Point { x: hands.x - arm.x, y: hands.y - arm.y },
    )
  })
}

fn arm_at(step: Int) -> Point {
  angle = F64(step % 48) * tau / 48.0
  Point {
    x: (1300.0 * angle.cos()).round().to_int_clamped(-1300, 1300),
    y: (1300.0 * angle.sin()).round().to_int_clamped(-1300, 1300),
  }
}

fn mix(from: Point, to: Point, percent: Int) -> Point {
  Point {
    x: (100 * from.x + percent * (to.x - from.x)) / 100,
    y: (100 * from.y + percent * (to.y - from.y)) / 100,
  }
}

// A plain model of one tile, which does its own geometry and just notes when each partner came.
fn model(places: [(Point, Point)], column: Int, row: Int) -> Tile {
  first_broom = places.find_where(place => is_over(place.0, column, row))
  first_mop = places.find_where(place => is_over(place.1, column, row))
  match (first_broom, first_mop) {
    (none, none) => :dusty
    (some(_), none) => :swept
    (none, some(_)) => :muddy
    (some(broom), some(mop)) => if broom < mop { :shining } else { :muddy }
  }
}

fn is_over(head: Point, column: Int, row: Int) -> Bool {
  dx = head.x - head.x.clamp(column * 1000, column * 1000 + 1000)
  dy = head.y - head.y.clamp(row * 1000, row * 1000 + 1000)
  dx * dx + dy * dy < 300 * 300
}

test "any dance leaves the floor that a plain model gives" (legs: [(u8, u8); 6]) {
  var line = Line(dusty_room())
  for (heading, steps) in legs { wander(edit line, Int(heading) * 7, steps % 40) }

  places = tracks(line)
  expect at_end(line) == List.filled_by(187, index => model(places, index % 17, index / 17))
}

test "a dance with twirls leaves the floor that the plain model gives" (legs: [(u8, u8); 3]) {
  var line = Line(dusty_room())
  for (heading, steps) in legs {
    twirl.add(edit line)
    wander(edit line, Int(heading) * 7, steps % 40)
  }

  places = tracks(line)
  expect at_end(line) == List.filled_by(187, index => model(places, index % 17, index / 17))
}
