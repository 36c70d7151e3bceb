test "a sketch gives the dust, the start and the tables" {
  plan = Plan(". # S" + " .".repeat(14) + "\n. . . T" + " .".repeat(166), 4)
  expect plan.tiles[1] == :dusty and plan.tiles.count(tile => tile == :dusty) == 1
  expect plan.start == Point { x: 2500, y: 500 }
  expect plan.tables == [Point { x: 3500, y: 1500 }]
  expect plan.max_steps() == 192
}
