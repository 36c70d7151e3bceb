import ./helpers { drag_through, encore, long_way, straight_line }
import ./hint
import ./line { Line }
import ./score

test "tracing a room's hint wins three stars, with music to spare, however slowly it's done" {
  with_stars = all.filter(room => room != encore)
  room = with_stars[each(0..with_stars.size)]
  curve = hint.curve(room)
  var line = Line(room.plan)
  drag_through(edit line, curve.map(point => (point.x, point.y)), moves: each(1, 2, 7, 60))

  expect score.of_dance(line).stars() == 3
  expect score.of_dance(line).spare_beats >= 3
}

test "only the encore has no stars" { expect all.filter(room => not room.has_stars()) == [encore] }

test "each room has its own id, some dust, and space for the couple at its start" {
  for room in all {
    expect all.count(other => other.id == room.id) == 1
    expect room.plan.tiles.has(:dusty)
    expect room.plan.has_space_at(room.plan.start)
  }
}

test "as its advice says, going straight through The Long Way makes mud" {
  expect score.of_dance(straight_line(long_way.plan, 128)).tiles == [:muddy, :muddy, :muddy]
}
