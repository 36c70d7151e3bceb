import ./helpers {
  Leg, drag_through, dusty_room, is_alike_at_any_speed, place_for, reports_along, room_with_table,
  straight_line,
}
import ./twirl

test "a press leads the line there, unless it's on the tip" {
  var line = Line(dusty_room())
  press(edit line, Point { x: 2800, y: 5600 })
  expect line.steps() == 0
  press(edit line, Point { x: 5500, y: 5500 })
  expect line == straight_line(dusty_room(), 30)
}

test "a straight drag gives the very same line at any speed" {
  var line = Line(dusty_room())
  drag_through(edit line, [(12_900, 5500)], moves: each(1, 2, 7, 60, 2000))
  expect line == straight_line(dusty_room(), 100)
}

test "a drag round corners gives the same line at any speed, to a twentieth of a tile" {
  corners = [(7000, 2300), (13_100, 4000), (11_000, 8800), (4000, 7700)]
  var quick = Line(dusty_room()), slow = Line(dusty_room())
  drag_through(edit quick, corners)
  drag_through(edit slow, corners, moves: each(2, 7, 60, 900))
  expect quick.steps() == slow.steps()
  for step, point in quick.points { expect point.is_within(slow.points[step], 50) }
}

test "a slow, shaky hand adds no distance" {
  var line = Line(dusty_room())
  shaky = List.filled_by(523, i => (2500 + 20 * i, 5500 + if i % 2 == 0 { 30 } else { -30 }))
  drag_through(edit line, shaky)

  var steady = Line(dusty_room())
  drag_through(edit steady, [(12_940, 5500)])
  expect line.steps() == steady.steps() and steady.steps() == 101
}

test "the line slides along a wall" {
  var line = Line(dusty_room())
  drag_through(edit line, [(2500, 0), (12_000, 0)])
  expect line.tip().x > 11_800 and 1600 < line.tip().y < 1650
}

test "the line finds its way round a table" {
  var line = Line(dusty_room(tables: [Point { x: 8500, y: 5500 }]))
  press(edit line, Point { x: 14_500, y: 7500 })
  expect line.tip().is_within(Point { x: 14_500, y: 7500 }, 50)
}

// How often the line turns by more than a right angle.
fn turns_back(line: Line) -> Int {
  var count = 0
  for i in 2..line.points.size {
    if line.points[i].is_within(line.points[i - 2], 139) { count += 1 }
  }

  count
}

test "a drag slides along a wall or round a table without shuffling, and as far at any speed" {
  corners: List<(Int, Int)> = each([(4500, 1000), (14_000, 1000), (14_000, 5000)], [(14_500, 7500)])
  var quick = Line(room_with_table), slow = Line(room_with_table)
  drag_through(edit quick, corners)
  drag_through(edit slow, corners, moves: each(2, 3, 7, 60, 900, 3000))
  expect turns_back(quick) == 0 and turns_back(slow) == 0
  expect quick.steps() == slow.steps() and quick.tip().x > 13_900
  for step, point in quick.points { expect point.is_within(slow.points[step], 50) }
}

test "a hand that rests and shakes beyond a wall or over a table doesn't wind the couple on" {
  (x, y) = each((5000, 500), (200, 10_800), (7500, 4200), (8500, 5500))
  var line = Line(room_with_table)
  shake = [(x + 80, y), (x, y + 80), (x - 80, y), (x, y - 80)]
  drag_through(edit line, [(x, y)] + shake + shake)
  settled = copy line
  for _ in 0..20 { drag_through(edit line, shake) }

  expect line.steps() == settled.steps() and settled.steps() > 30
}

test "a line that has slid along a wall can still be led back along it" {
  var line = Line(dusty_room())
  drag_through(edit line, [(2500, 500), (12_000, 500), (6000, 500)], moves: each(1, 60))
  expect line.tip().is_within(Point { x: 6000, y: 1601 }, 200) and turns_back(line) == 1
}

test "any path of the pointer gives the very same line, however it's cut into moves" (
  legs: [Leg; 6],
) {
  start = Line(room_with_table)
  expect is_alike_at_any_speed(
    start,
    speed => reports_along(start.tip(), legs, speed, stops_at_edge: true),
  )
}

test "with twirls too, a path gives the very same line however it's cut into moves" (
  legs: [Leg; 4],
) {
  var start = Line(room_with_table)
  for x in [3500, 3700, 4500] {
    while start.tip().x < x { expect step_toward(edit start, Point { x, y: 5500 }) }
    twirl.add(edit start)
  }

  expect is_alike_at_any_speed(
    start,
    speed => reports_along(start.tip(), legs, speed, stops_at_edge: true),
  )
}

test "a shaking hand soon stops adding distance, wherever it rests" (
  places: [(u8, u8); 3],
  shake: [(i8, i8); 4],
) {
  var line = Line(room_with_table)
  corners = places.map(((x, y)) => place_for(x, y))
  drag_through(edit line, corners.map(corner => (corner.x, corner.y)))
  tremor = shake.map(((x, y)) => Point { x: corners[2].x + x / 2, y: corners[2].y + y / 2 })
  var drag = Drag(tremor[0]), longest = 0
  for round in 0..30 {
    for i in 0..4 {
      drag.move_to(edit line, tremor[(i + 1) % 4])
      if round < 10 { longest = max(longest, line.steps()) } else { expect line.steps() <= longest }
    }
  }
}

// The last two are arches, which lead the pointer where the hands can't go.
type Curve = circle | wave | along_wall | round_table

// Where the pointer is, when it has gone this share of the way.
fn place_on(curve: Curve, share: F64) -> (Int, Int) {
  angle = tau * share
  (x, y) = match curve {
    :circle => (5500.0 - 3000.0 * angle.cos(), 5500.0 - 3000.0 * angle.sin())
    :wave => (2500.0 + 12_000.0 * share, 5500.0 - 2000.0 * (2.0 * angle).sin())
    :along_wall => (8500.0 - 6000.0 * (angle / 2.0).cos(), 5500.0 - 5000.0 * (angle / 2.0).sin())
    :round_table => (2500.0 + 12_000.0 * share, 5500.0 - 1800.0 * (angle / 2.0).sin())
  }

  (x.round().to_int_clamped(0, 17_000), y.round().to_int_clamped(0, 11_000))
}

fn drag_round(curve: Curve, moves: Size) -> Line {
  var line = Line(if curve == :round_table { room_with_table } else { dusty_room() })
  drag_through(edit line, List.filled_by(moves, i => place_on(curve, F64(i + 1) / F64(moves))))
  line
}

test "a curve that arrives as 48 points or more gives the same line, to within a step" {
  curve = each(Curve.circle, :wave, :along_wall, :round_table)
  slow = drag_round(curve, 960)
  quick = drag_round(curve, each(48, 60, 80, 120, 192, 320, 480))
  expect (quick.steps() - slow.steps()).abs() <= 1 and slow.steps() > 120
  expect turns_back(quick) == 0 and turns_back(slow) == 0
  for step in 0..=min(quick.steps(), slow.steps()) {
    expect quick.points[step].is_within(slow.points[step], 100)
  }
}

test "the two arches do slide, for more than three tiles" {
  expect drag_round(:along_wall, 48).points.count(point => point.y < 1620) > 30
  center = room_with_table.tables[0]
  expect drag_round(:round_table, 48).points.count(point => point.is_within(center, 2420)) > 30
}

test "a curve that arrives as only a few points has its bends cut, and so is shorter" {
  expect [960, 20, 10].map(moves => drag_round(:circle, moves).steps()) == [184, 182, 179]
  expect [960, 20, 10].map(moves => drag_round(:wave, moves).steps()) == [198, 194, 185]
}
