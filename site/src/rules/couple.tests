const middle = Point { x: 8500, y: 5500 }

test "the broom goes once round the hands in a bar, clockwise from the right" {
  expect Couple(middle, 0).broom == Point { x: 9800, y: 5500 }
  expect Couple(middle, 12).broom == Point { x: 8500, y: 6800 }
  expect Couple(middle, 24).broom == Point { x: 7200, y: 5500 }
  expect Couple(middle, 36).broom == Point { x: 8500, y: 4200 }
  expect Couple(middle, 48) == Couple(middle, 0)
}

test "every step turns the couple by the same angle" {
  step = each(0..48)
  broom = Couple(middle, step).broom
  degrees = F64(broom.y - middle.y).atan2(F64(broom.x - middle.x)) * 360.0 / tau
  expected = 7.5 * F64(if step > 24 { step - 48 } else { step })
  expect (degrees - expected).abs() < 0.05
}

test "half a bar later, the partners have changed places" (steps: u16) {
  expect Couple(middle, Int(steps) + 24).mop == Couple(middle, steps).broom
}

test "a partner touches the tiles under its head, and no others" {
  // The broom is 200 into row 4 and so overhangs row 3, and the mop mirrors it.
  couple = Couple(middle, 36)
  tile = each(0..grid.tile_count)
  expected: Partner? = match (tile % 17, tile / 17) {
    (8, 3) | (8, 4) => :broom
    (8, 6) | (8, 7) => :mop
    else => none
  }

  expect couple.partner_on(tile) == expected
}

test "a head is round, so it can pass a corner that a square would clip" {
  expect Point { x: 1200, y: 1200 }.reaches(0, head_radius)
  expect not Point { x: 1220, y: 1220 }.reaches(0, head_radius)
  expect Point { x: 1299, y: 500 }.reaches(0, head_radius)
  expect not Point { x: 1300, y: 500 }.reaches(0, head_radius)
}
