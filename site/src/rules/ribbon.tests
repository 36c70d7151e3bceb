import vectors { vec2 }
import ./helpers { dusty_room, straight_line }

const straight = straight_line(dusty_room(), 120)

test "the held point moves by the whole pull, and the ends not at all" {
  (held, first, last) = each((32, 3300.0, 8100.0), (1, 2500.0, 5000.0), (119, 12_000.0, 14_500.0))
  ribbon = Ribbon(straight, held)
  curve = ribbon.pulled(vec2(-300.0, 2000.0))
  expect curve[ribbon.held] == vector_of(straight.points[held]) + vec2(-300.0, 2000.0)
  expect curve.first() == vec2(first, 5500.0) and curve.last() == vec2(last, 5500.0)
}

test "the curve is round at the held point, even next to the start or the tip" {
  ribbon = Ribbon(straight, each(1, 5, 32, 112, 119))
  curve = ribbon.pulled(vec2(0.0, 2000.0))
  top = curve[ribbon.held]

  // A tenth of a tile to either side, it has hardly begun to fall away.
  expect curve.all(place => (place - top).length() > 100.0 or top.y - place.y < 25.0)
}
