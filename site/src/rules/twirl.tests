import ./floor
import ./helpers {
  clicked, dusty_room, long_way, place_for, sample_rooms, straight_line, two_tables,
}
import ./notation
import ./plan { Plan }
import ./rooms
import ./steering
import ./tile

// Twirls, and checks all that a twirl promises.
fn twirled(line: Line) -> Line {
  var longer = copy line
  add(edit longer)
  expect longer.steps() == line.steps() + 24 and longer.tip() == line.tip()
  expect longer.points[..=line.steps()] == line.points
  for point in longer.points[line.steps()..] {
    expect point.distance_squared(line.tip()) < 1000 * 1000
  }

  (before, after) = (line.couple_at(line.steps()), longer.couple_at(longer.steps()))
  expect after.broom == before.mop and after.mop == before.broom
  longer
}

fn long_way_with(twirls: Int) -> List<tile.Tile> {
  var line = clicked(long_way.plan, [(5500, 5500)])
  for _ in 0..twirls { line = twirled(line) }
  steering.press(edit line, Point { x: 14_500, y: 5500 })
  floor.at_end(line)[77..80]
}

test long_way_with {
  0 => [:muddy, :muddy, :muddy]
  1 => [:shining, :shining, :shining]
  2 => [:muddy, :muddy, :muddy]
}

test "every room can be twirled in from its start, until the music is all used" {
  for room in rooms.all {
    var line = Line(room.plan)
    for _ in 0..2 * Int(room.plan.bars) { line = twirled(line) }
    expect line.steps_left() == 0
  }
}

test "with less than half a bar of music, nothing is added" {
  expect twirled(straight_line(dusty_room(bars: 1), 24)).steps_left() == 0
  short = straight_line(dusty_room(bars: 1), each(25, 47, 48))
  var line = copy short
  add(edit line)
  expect line == short
}

test "the loop lies to the couple's right, unless a wall is there" {
  in_the_open = twirled(clicked(long_way.plan, [(5500, 5500)]))
  expect in_the_open.points[30 + 12] == Point { x: 5500, y: 6402 }
  by_wall = clicked(long_way.plan, [(2500, 11_000), (8000, 11_000)])
  expect twirled(by_wall).points[by_wall.steps() + 12].y < by_wall.tip().y
}

fn twirl_at(plan: Plan, x: Int, y: Int) {
  start = Point { x, y }
  expect plan.has_space_at(start)
  _ = twirled(Line(Plan { ..plan, start }))
}

test "a twirl fits right in each corner, and in the narrowest places beside the tables" {
  for x in [1601, 15_399] {
    for y in [1601, 9399] { twirl_at(two_tables.plan, x, y) }
  }

  for way in 0..=1198 {
    twirl_at(two_tables.plan, 7901 + way, 5500)
    twirl_at(two_tables.plan, 3099 - way, 5500)
    twirl_at(two_tables.plan, 5500, 3099 - way)
  }
}

test "any line can be twirled after each click, and reads back from a link" (
  places: [(u8, u8); 4],
) {
  var line = Line(Plan { ..sample_rooms[each(0..sample_rooms.size)].plan, bars: 40 })
  for (x, y) in places {
    steering.press(edit line, place_for(x, y))
    line = twirled(line)
  }

  expect notation.parse(line.plan, notation.write(line)) == line
}
