import ./bend
import ./grid { Point }
import ./line { Line }
import ./plan { Plan }
import ./rooms { Room }
import ./steering { Drag }
import ./tile { Tile }

// A straight part of a drag, as it's reported when it's slow: one small move, many times over.
pub data Leg { across: i8, down: i8, moves: u8 }

pub const first_steps = room_with_id("first-steps")
pub const long_way = room_with_id("long-way")
pub const cake = room_with_id("cake")
pub const two_tables = room_with_id("two-tables")
pub const encore = room_with_id("encore")

// These have no table, one and two.
pub const sample_rooms: List<Room> = [first_steps, cake, two_tables]

fn room_with_id(id: Str) -> Room {
  rooms.all.first_where(room => room.id == id) else panic("there's no such room")
}

// The Long Way's line after one click on the far side of the floor. It has 120 steps, and makes
// mud.
pub const straight = clicked(long_way.plan, [(14_500, 5500)])

// The same, with its second dot pulled down until the mud has turned to gold.
pub const bent = bend.pull(straight, 32, Point { x: 0, y: 2400 }).line

// Spreads two generated bytes over the whole floor.
pub fn place_for(across: u8, down: u8) -> Point {
  Point { x: Int(across) * (grid.width / 255), y: Int(down) * (grid.height / 255) }
}

// A room that's dusty all over, where the couple start halfway down the left side.
pub fn dusty_room(bars: u8 = 8, tables: [Point] = []) -> Plan {
  Plan { tiles: List.filled(187, Tile.dusty), start: Point { x: 2500, y: 5500 }, tables, bars }
}

pub const room_with_table = dusty_room(bars: 24, tables: [Point { x: 8500, y: 5500 }])

// A line that goes straight to the right, for as many of these steps as are allowed.
pub fn straight_line(plan: Plan, steps: Int) -> Line {
  var line = Line(plan)
  for _ in 0..steps {
    _ = line.step_to(Point { x: line.tip().x + 100, y: line.tip().y })
  }

  line
}

// Drags from the tip through each corner, and reports each leg in this many moves.
pub fn drag_through(edit line: Line, corners: [(Int, Int)], moves: Int = 1) {
  var pointer = line.tip()
  var drag = Drag(pointer)
  for (x, y) in corners {
    from = pointer
    for move in 1..=moves {
      to = Point {
        x: from.x + (x - from.x) * move / moves,
        y: from.y + (y - from.y) * move / moves,
      }

      drag.move_to(edit line, to)
      pointer = to
    }
  }
}

// Where a pointer is reported as it goes along the legs, if this many of their moves come as one.
pub fn reports_along(from: Point, legs: [Leg], speed: Int, stops_at_edge: Bool) -> List<Point> {
  var pointer = from, reports = List<Point>()
  for leg in legs {
    for move in 1..=Int(leg.moves) {
      next = Point { x: pointer.x + leg.across, y: pointer.y + leg.down }
      if next.is_on_floor() or not stops_at_edge { pointer = next }
      if move % speed == 0 or move == leg.moves { reports.push(pointer) }
    }
  }

  reports
}

// Drags from the tip at four speeds, through the places that are reported at each.
pub fn is_alike_at_any_speed(start: Line, reports_at: fn(Int) -> List<Point>) -> Bool {
  lines = [1, 2, 7, 255].map(speed => {
    var line = copy start
    drag_through(edit line, reports_at(speed).map(place => (place.x, place.y)))
    line
  })

  lines.all(line => line == lines[0])
}

// The line that clicks on these places draw.
pub fn clicked(plan: Plan, places: [(Int, Int)]) -> Line {
  var line = Line(plan)
  for (x, y) in places { steering.press(edit line, Point { x, y }) }

  line
}
