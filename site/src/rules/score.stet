// How a dance is judged. Only the tiles that were dusty count, and the rest are just pattern.
import ./couple
import ./floor
import ./line { Line }
import ./tile { Tile }

pub const points_per_spare_beat = 10

// This many stars mean that the broom reached every dusty tile first.
pub const stars_when_clean = 2

pub table points_for(tile: Tile) -> Int {
  :shining => 100
  :swept   => 40
  :muddy   => -50
  else     => 0
}

// `tiles` has what became of each dusty tile.
pub data Score { tiles: List<Tile>, spare_beats: Size = 0 }

pub fn of_floor(before: [Tile], now: [Tile]) -> Score {
  require before.size == now.size

  var tiles = List<Tile>()
  for index, tile in before {
    if tile == :dusty { tiles.push(now[index]) }
  }

  Score { tiles }
}

pub fn of_dance(line: Line) -> Score {
  spare_beats = line.steps_left() / couple.steps_per_beat
  Score { ..of_floor(line.plan.tiles, floor.at_end(line)), spare_beats }
}

pub fn Score.count(self, kind: Tile) -> Int { @tiles.count(tile => tile == kind) }

// How many of the tiles the broom reached first.
pub fn Score.saved(self) -> Int { @tiles.count(tile => tile is :swept | :shining) }

pub fn Score.stars(self) -> Int {
  claim 0 <= result <= 3
  claim (result == 3) == every tile in @tiles { tile == :shining }
  claim (result >= 2) == every tile in @tiles { tile is :swept | :shining }

  // A floor with any dust or mud on it never passes for clean.
  claim if @tiles.has(:dusty) or @tiles.has(:muddy) { result <= 1 }

  if @count(:shining) == @tiles.size { return 3 }
  if @saved() == @tiles.size { return stars_when_clean }
  if 2 * @saved() >= @tiles.size { 1 } else { 0 }
}

// Finishing early is only worth something once every tile shines.
pub fn Score.bonus(self) -> Int {
  if @stars() == 3 { @spare_beats * points_per_spare_beat } else { 0 }
}

pub fn Score.total(self) -> Int { @tiles.sum(points_for) + @bonus() }
