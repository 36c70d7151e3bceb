import ./helpers { first_steps, straight_line }

test "the best score and the most stars are both kept" {
  var records = Records()
  records.add("rug", Best { score: 800, stars: 1 })
  records.add("rug", Best { score: 360, stars: 2 })
  expect records.by_room.get("rug") == Best { score: 800, stars: 2 }
  expect records.stars("cake") == 0
}

test "a room's first dance is its record, even below zero, and leaves the other rooms alone" {
  var records = Records()
  records.add("rug", Best { score: -150, stars: 0 })
  records.add("cake", Best { score: 800, stars: 3 })
  expect records.by_room.values() == [Best { score: -150, stars: 0 }, Best { score: 800, stars: 3 }]
}

test "a dance is recorded under its room, with what it earned there" {
  var records = Records()
  records.add_dance(first_steps, straight_line(first_steps.plan, 120))
  expect records.by_room.get("first-steps") == Best { score: 440, stars: 3 }
}

test "a room that offers no stars records none, even for a perfect dance" {
  var records = Records()
  records.add_dance(Room { ..first_steps, hint: [] }, straight_line(first_steps.plan, 120))
  expect records.by_room.get("first-steps") == Best { score: 440, stars: 0 }
}
