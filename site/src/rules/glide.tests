import ./helpers { dusty_room, straight_line }

test "a quarter of the way through a step, everyone has gone a quarter of the way" {
  // The arm goes from (0, 1300) at step 12 to (-170, 1289) at step 13.
  places = Glide(straight_line(dusty_room(), 20), 1225)
  expect places.hands == Point { x: 3725, y: 5500 }
  expect places.broom == Point { x: 3683, y: 6797 } and places.mop == Point { x: 3767, y: 4203 }
}

test "the broom never jumps, even where one bar ends and the next begins" {
  path = straight_line(dusty_room(), 50)
  for distance in 1..=path.length() {
    expect Glide(path, distance).broom.distance_squared(Glide(path, distance - 1).broom) <= 4 * 4
  }
}
