import ./helpers { drag_through, straight_line }
import ./hint
import ./line { Line }
import ./score

test "tracing a room's hint wins three stars, with music to spare, however slowly it's done" {
  room = all[each(0..8)]
  curve = hint.curve(room)
  var line = Line(room.plan)
  drag_through(edit line, curve.map(point => (point.x, point.y)), moves: each(1, 2, 7, 60))

  expect score.of_dance(line).stars() == 3
  expect score.of_dance(line).spare_beats >= 3
}

test "only the encore has no stars" { expect all.filter(room => not room.has_stars()) == all[8..] }

test "each room has its own id, some dust, and space for the couple at its start" {
  for room in all {
    expect all.count(other => other.id == room.id) == 1
    expect room.plan.tiles.has(:dusty)
    expect room.plan.has_space_at(room.plan.start)
  }
}

test "as its advice says, going straight through the second room makes mud" {
  expect score.of_dance(straight_line(all[1].plan, 128)).tiles == [:muddy, :muddy, :muddy]
}
