import ./grid { Point }
import ./line { Line }
import ./plan { Plan }
import ./steering { Drag }
import ./tile { Tile }

// A straight part of a drag, as it's reported when it's slow: one small move, many times over.
pub data Leg { across: i8, down: i8, moves: u8 }

// A room that's dusty all over, where the couple start halfway down the left side.
pub fn dusty_room(bars: u8 = 8, tables: [Point] = []) -> Plan {
  Plan { tiles: List.filled(187, Tile.dusty), start: Point { x: 2500, y: 5500 }, tables, bars }
}

// A line that goes straight to the right, for as many of these steps as are allowed.
pub fn straight_line(plan: Plan, steps: Int) -> Line {
  var line = Line(plan)
  for _ in 0..steps {
    _ = line.step_to(Point { x: line.tip().x + 100, y: line.tip().y })
  }

  line
}

// Drags from the tip through each corner, and reports each leg in this many moves.
pub fn drag_through(edit line: Line, corners: [(Int, Int)], moves: Int = 1) {
  var pointer = line.tip()
  var drag = Drag(pointer)
  for (x, y) in corners {
    from = pointer
    for move in 1..=moves {
      to = Point {
        x: from.x + (x - from.x) * move / moves,
        y: from.y + (y - from.y) * move / moves,
      }

      drag.move_to(edit line, to)
      pointer = to
    }
  }
}

// The line that clicks on these places draw.
pub fn clicked(plan: Plan, places: [(Int, Int)]) -> Line {
  var line = Line(plan)
  for (x, y) in places { steering.press(edit line, Point { x, y }) }

  line
}
