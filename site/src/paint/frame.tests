import ../rules/helpers { Leg, dusty_room }
import ../rules/line { Line }
import ../rules/steering { Drag }

// In a picture this wide, a pixel is a thousandth of a tile, so that nothing is lost to rounding.
fn under(x: Int, y: Int) -> Point { point_under(F64(x), F64(y), 18_000.0) }

// Drags from the couple's hands along the legs, and reports this many of their moves as one.
fn drag_along(legs: [Leg], speed: Int) -> Line {
  var line = Line(dusty_room(bars: 24, tables: [Point { x: 8500, y: 5500 }]))
  var x = 3000, y = 8000
  var drag = Drag(under(x, y))
  for leg in legs {
    for move in 1..=Int(leg.moves) {
      x += leg.across
      y += leg.down
      if move % speed == 0 or move == leg.moves { drag.move_to(edit line, under(x, y)) }
    }
  }

  line
}

test "any path over the screen, on the floor or off it, gives the very same line at any speed" (
  legs: [Leg; 6],
) {
  slow = drag_along(legs, 1)
  for speed in [2, 7, 255] { expect drag_along(legs, speed) == slow }
}
