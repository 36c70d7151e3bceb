import ./helpers { dusty_room, straight_line }

// Drags from the tip through each corner, and reports each leg in this many moves.
fn drag_through(edit line: Line, corners: [(Int, Int)], moves: Int = 1) {
  var pointer = line.tip()
  for (x, y) in corners {
    from = pointer
    for move in 1..=moves {
      to = Point {
        x: from.x + (x - from.x) * move / moves,
        y: from.y + (y - from.y) * move / moves,
      }

      drag(edit line, pointer, to)
      pointer = to
    }
  }
}

test "a press leads the line there, unless it's on the tip" {
  var line = Line(dusty_room())
  press(edit line, Point { x: 2800, y: 5600 })
  expect line.steps() == 0
  press(edit line, Point { x: 5500, y: 5500 })
  expect line == straight_line(dusty_room(), 30)
}

test "a straight drag gives the very same line at any speed" {
  var line = Line(dusty_room())
  drag_through(edit line, [(12_900, 5500)], moves: each(1, 2, 7, 60, 2000))
  expect line == straight_line(dusty_room(), 100)
}

test "a drag round corners gives the same line at any speed, to a twentieth of a tile" {
  corners = [(7000, 2300), (13_100, 4000), (11_000, 8800), (4000, 7700)]
  var quick = Line(dusty_room()), slow = Line(dusty_room())
  drag_through(edit quick, corners)
  drag_through(edit slow, corners, moves: each(2, 7, 60, 900))
  expect quick.steps() == slow.steps()
  for step, point in quick.points { expect is_within(point, slow.points[step], 50) }
}

test "a slow, shaky hand adds no distance" {
  var line = Line(dusty_room())
  shaky = List.filled_by(523, i => (2500 + 20 * i, 5500 + if i % 2 == 0 { 30 } else { -30 }))
  drag_through(edit line, shaky)

  var steady = Line(dusty_room())
  drag_through(edit steady, [(12_940, 5500)])
  expect line.steps() == steady.steps() and steady.steps() == 101
}

test "dragging back along the line rubs it out" {
  var line = Line(dusty_room())
  drag_through(edit line, [(9500, 5500), (5500, 5600)], moves: each(1, 50))
  expect line == straight_line(dusty_room(), 30)
}

test "a narrow U-turn, or crossing the line, rubs nothing out" {
  var line = Line(dusty_room())
  drag_through(edit line, [(9500, 5500), (9500, 6300), (5500, 6300), (5500, 2500)])
  expect line.points[..=60] == straight_line(dusty_room(), 60).points
  expect line.steps() > 140
}

test "the line slides along a wall" {
  var line = Line(dusty_room())
  drag_through(edit line, [(2500, 0), (12_000, 0)])
  expect line.tip().x > 11_800 and 1600 < line.tip().y < 1650
}

test "the line finds its way round a table" {
  var line = Line(dusty_room(tables: [Point { x: 8500, y: 5500 }]))
  press(edit line, Point { x: 14_500, y: 7500 })
  expect is_within(line.tip(), Point { x: 14_500, y: 7500 }, 50)
}
