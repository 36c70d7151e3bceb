// How a dance is judged. Only the tiles that were dusty count, and the rest are just pattern.
import ./couple
import ./floor
import ./line { Line }
import ./tile { Partner, Tile, after }

pub const points_per_spare_beat = 10

// This many stars mean that the broom reached every dusty tile first.
pub const stars_when_clean = 2

pub table points_for(tile: Tile) -> Int {
  :shining => 100
  :swept   => 40
  :muddy   => -50
  else     => 0
}

// `tiles` has what became of each dusty tile.
pub data Score { tiles: List<Tile>, spare_beats: Size = 0 }

// The numbers of the tiles that are dusty.
spec fn dust_on(tiles: [Tile]) -> [Int] {
  range_list(0, tiles.size).filter(index => tiles[index] == :dusty)
}

pub fn of_floor(before: [Tile], now: [Tile]) -> Score {
  require before.size == now.size
  claim result.tiles == dust_on(before).map(index => now[index]) and result.spare_beats == 0

  var tiles = List<Tile>()
  for index, tile in before {
    invariant tiles == range_list(0, index).filter(i => before[i] == :dusty).map(i => now[i])

    if tile == :dusty { tiles.push(now[index]) }
  }

  Score { tiles }
}

pub fn of_dance(line: Line) -> Score {
  // It has each of the room's dusty tiles once, as the whole dance left it, and no other tile.
  claim result.tiles
    == dust_on(line.plan.tiles).map(index => after(:dusty, floor.all_touches(line, index)))

  // A bar has three beats, and a beat that the dance has begun isn't spare.
  claim result.spare_beats
    == 3 * line.plan.bars - (line.points.size - 1).ceil_div(couple.steps_per_beat)

  spare_beats = line.steps_left() / couple.steps_per_beat
  Score { ..of_floor(line.plan.tiles, floor.at_end(line)), spare_beats }
}

pub fn Score.count(self, kind: Tile) -> Int { @tiles.count(tile => tile == kind) }

// How many of the tiles the broom reached first.
pub fn Score.swept_first(self) -> Int { @tiles.count(tile => tile is :swept | :shining) }

pub fn Score.stars(self) -> Int {
  claim 0 <= result <= 3
  claim (result == 3) == every tile in @tiles { tile == :shining }
  claim (result >= 2) == every tile in @tiles { tile is :swept | :shining }
  claim (result >= 1) == (2 * @tiles.count(tile => tile is :swept | :shining) >= @tiles.size)

  if @count(:shining) == @tiles.size { return 3 }
  if @swept_first() == @tiles.size { return stars_when_clean }
  if 2 * @swept_first() >= @tiles.size { 1 } else { 0 }
}

// Finishing early is only worth something once every tile shines.
pub fn Score.bonus(self) -> Int {
  claim result == if @tiles.all(tile => tile == :shining) { 10 * @spare_beats } else { 0 }

  if @stars() == 3 { @spare_beats * points_per_spare_beat } else { 0 }
}

pub fn Score.total(self) -> Int {
  claim result == 100 * @count(:shining) + 40 * @count(:swept) - 50 * @count(:muddy) + @bonus()

  @tiles.sum(points_for) + @bonus()
}

spec fn is_first(partner: Partner, line: Line, index: Int) -> Bool {
  floor.all_touches(line, index).first() == some(partner)
}

spec fn is_swept_then_mopped(line: Line, index: Int) -> Bool {
  is_first(:broom, line, index) and floor.all_touches(line, index).has(:mop)
}

// What a line earns, going only by who touches the dust. These say it as README.md does, with
// their own numbers, so that a slip in the code above can't change them too.
pub spec fn stars_earned(line: Line) -> Int {
  dust = dust_on(line.plan.tiles)
  if dust.all(index => is_swept_then_mopped(line, index)) { return 3 }
  if dust.all(index => is_first(:broom, line, index)) { return 2 }
  if 2 * dust.count(index => is_first(:broom, line, index)) >= dust.size { 1 } else { 0 }
}

pub spec fn points_earned(line: Line) -> Int {
  spare_beats = 3 * line.plan.bars - (line.points.size - 1).ceil_div(couple.steps_per_beat)
  bonus = if stars_earned(line) == 3 { 10 * spare_beats } else { 0 }
  dust_on(line.plan.tiles).sum(index => points_earned_at(line, index)) + bonus
}

spec fn points_earned_at(line: Line, index: Int) -> Int {
  if is_swept_then_mopped(line, index) { return 100 }
  if is_first(:broom, line, index) { return 40 }
  if is_first(:mop, line, index) { -50 } else { 0 }
}

pub proof fn a_dance_scores_what_it_earned(line: Line) {
  claim if of_dance(line) returns score {
    score.stars() == stars_earned(line) and score.total() == points_earned(line)
  }

  prove every index in dust_on(line.plan.tiles) {
    outcome = after(:dusty, floor.all_touches(line, index))
    (outcome == :shining) == is_swept_then_mopped(line, index)
      and (outcome is :swept | :shining) == is_first(:broom, line, index)
      and points_for(outcome) == points_earned_at(line, index)
  } by {
    tile.order_decides_a_dusty_tile(floor.all_touches(line, index))
  }
}
