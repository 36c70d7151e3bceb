test "a sketch gives the dust, the start and the tables" {
  plan = Plan(". #" + " .".repeat(32) + "\n. . . S" + " .".repeat(20) + " T" + " .".repeat(128), 4)
  expect plan.tiles[1] == :dusty and plan.tiles.count(tile => tile == :dusty) == 1
  expect plan.start == Point { x: 3500, y: 2500 }
  expect plan.tables == [Point { x: 7500, y: 3500 }]
  expect plan.max_steps() == 192
}
