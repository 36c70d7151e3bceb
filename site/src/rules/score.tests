import ./helpers { dusty_room, straight_line }

test "only the tiles that were dusty are scored" {
  before: List<Tile> = [:dusty, :bare, :dusty, :dusty, :bare, :dusty, :dusty]
  score = of_floor(before, [:shining, :shining, :swept, :muddy, :swept, :dusty, :shining])
  expect score.tiles == [:shining, :swept, :muddy, :dusty, :shining]
  expect score.total() == 190
}

test "the stars are for half swept, all swept and all shining" {
  expect Score { tiles: [:shining, :muddy, :dusty] }.stars() == 0
  expect Score { tiles: [:shining, :swept, :muddy, :dusty] }.stars() == 1
  expect Score { tiles: [:shining, :swept] }.stars() == 2
  expect Score { tiles: [:shining, :shining] }.stars() == 3
}

test "spare beats only count on a floor that shines" {
  expect Score { tiles: [:shining, :shining], spare_beats: 4 }.total() == 240
  expect Score { tiles: [:shining, :swept], spare_beats: 4 }.total() == 140
}

test "a beat that the dance has begun isn't spare" {
  (steps, spare_beats) = each((0, 6), (1, 5), (16, 5), (17, 4), (80, 1), (81, 0), (96, 0))
  expect of_dance(straight_line(dusty_room(bars: 2), steps)).spare_beats == spare_beats
}
