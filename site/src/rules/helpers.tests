import ./grid { Point }
import ./line { Line }
import ./plan { Plan }
import ./tile { Tile }

// A room that's dusty all over, where the couple start halfway down the left side.
pub fn dusty_room(bars: u8 = 8, tables: [Point] = []) -> Plan {
  Plan { tiles: List.filled(187, Tile.dusty), start: Point { x: 2500, y: 5500 }, tables, bars }
}

// A line that goes straight to the right, for as many of these steps as are allowed.
pub fn straight_line(plan: Plan, steps: Int) -> Line {
  var line = Line(plan)
  for _ in 0..steps {
    _ = line.step_to(Point { x: line.tip().x + 100, y: line.tip().y })
  }

  line
}
