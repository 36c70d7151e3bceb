// The dotted line that a player can ask for, and trace.
import ./grid { Point }
import ./rooms { Room }

pub fn curve(room: Room) -> List<Point> {
  tenth = grid.tile_size / 10
  var points: List<Point> = [room.plan.start]
  for (x, y) in room.hint { points.push(Point { x: x * tenth, y: y * tenth }) }
  for _ in 0..3 { points = with_corners_cut(points) }

  points
}

// This is Chaikin's way of rounding a line, which keeps the middle half of each leg.
fn with_corners_cut(points: [Point]) -> List<Point> {
  var rounded: List<Point> = [points[0]]
  for i in 1..points.size {
    rounded.push(quarter_way(points[i - 1], points[i]))
    rounded.push(quarter_way(points[i], points[i - 1]))
  }

  rounded + [points[points.size - 1]]
}

fn quarter_way(from: Point, to: Point) -> Point {
  Point { x: (3 * from.x + to.x) / 4, y: (3 * from.y + to.y) / 4 }
}
