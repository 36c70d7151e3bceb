import ./helpers { dusty_room, straight_line }

test "a step has to be one stride long" {
  var line = Line(dusty_room())
  expect not line.step_to(Point { x: 2598, y: 5500 })
  expect not line.step_to(Point { x: 2600, y: 5600 })
  expect line.step_to(Point { x: 2560, y: 5580 })
  expect line.steps() == 1
}

test "the line stops with the music" {
  expect straight_line(dusty_room(bars: 1), 500).steps() == 48
}

test "the line stops where a partner would hit the wall" {
  expect straight_line(dusty_room(), 500).tip().x == 15_300
}

test "the line stops where a partner would hit a table" {
  plan = dusty_room(tables: [Point { x: 8500, y: 5500 }])
  expect straight_line(plan, 500).tip().x == 6000
}

test "rubbing out leaves the start" {
  var line = straight_line(dusty_room(), 20)
  line.rub_out(16)
  expect line == straight_line(dusty_room(), 4)
  line.rub_out(16)
  expect line == Line(dusty_room())
}

test "a line can go another way between two steps, if it keeps every rule" {
  detour = [Point { x: 2650, y: 5587 }, Point { x: 2750, y: 5587 }]
  line = straight_line(dusty_room(bars: 1), 47)
  expect line.rerouted(1, 3, detour)?.points == line.points[..=1] + detour + line.points[3..]
  expect line.rerouted(1, 4, detour) is none
  expect straight_line(dusty_room(bars: 1), 48).rerouted(1, 3, detour) is none
}
