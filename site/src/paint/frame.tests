import ../rules/helpers { Leg, is_alike_at_any_speed, reports_along, room_with_table }
import ../rules/line { Line }

// In a picture this wide, a pixel is a thousandth of a tile, so that nothing is lost to rounding.
fn under(pixel: Point) -> Point { point_under(F64(pixel.x), F64(pixel.y), 18_000.0) }

test "any path over the screen, on the floor or off it, gives the very same line at any speed" (
  legs: [Leg; 6],
) {
  (start, hands) = (Line(room_with_table), Point { x: 3000, y: 8000 })
  expect under(hands) == start.tip()
  expect is_alike_at_any_speed(
    start,
    speed => reports_along(hands, legs, speed, stops_at_edge: false).map(under),
  )
}
