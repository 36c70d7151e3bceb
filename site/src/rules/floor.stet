// What a dance along a line does to the floor.
import ./couple { stride }
import ./grid
import ./line { Line }
import ./tile { Partner, Tile, after, touched }
import ./touch { is_seen_on }

// Who touches this tile on the way to each of the line's first points, in order.
spec fn touches(line: Line, index: Int, point_count: Size) -> [Partner] {
  require point_count <= line.points.size and 0 <= index < grid.tile_count

  if point_count == 0 { return [] }
  earlier = touches(line, index, point_count - 1)
  partner = touch.partner_on(line, point_count - 1, index) else return earlier
  earlier + [partner]
}

// The tiles, once the couple have passed this many of the line's points.
pub fn partway(line: Line, point_count: Size) -> List<Tile> {
  require point_count <= line.points.size
  claim result.size == grid.tile_count
  claim every index in 0..grid.tile_count {
    result[index] == after(line.plan.tiles[index], touches(line, index, point_count))
  }

  var tiles = line.plan.tiles
  for step in 0..point_count {
    // Each tile is what the steps before this one have made it.
    invariant every index in 0..grid.tile_count {
      tiles[index] == after(line.plan.tiles[index], touches(line, index, step))
    }

    clean(edit tiles, line, step)
  }

  tiles
}

// Who touches this tile in the whole dance, in order.
pub spec fn all_touches(line: Line, index: Int) -> [Partner] {
  if 0 <= index < grid.tile_count { touches(line, index, line.points.size) } else { [] }
}

// A partner touches a tile if its head is ever seen over it, however briefly, and not otherwise.
pub proof fn what_is_seen_is_counted(line: Line, index: Int, partner: Partner, point_count: Size) {
  require 0 <= index < grid.tile_count and point_count <= line.points.size
  claim touches(line, index, point_count).has(partner)
    == any distance in 0..=(point_count - 1) * stride { is_seen_on(line, distance, partner, index) }

  if point_count > 0 {
    what_is_seen_is_counted(line, index, partner, point_count - 1)
  }
}

// Whoever is seen over a tile before anyone else has been is the one who gets there first.
pub proof fn first_seen_is_first(
  line: Line,
  index: Int,
  partner: Partner,
  distance: Size,
  point_count: Size,
) {
  require 0 <= index < grid.tile_count and point_count <= line.points.size
  require distance <= line.length() and is_seen_on(line, distance, partner, index)
  require every earlier in 0..distance {
    not is_seen_on(line, earlier, :broom, index) and not is_seen_on(line, earlier, :mop, index)
  }

  claim touches(line, index, point_count).first()
    == if distance <= (point_count - 1) * stride { some(partner) } else { none }

  if point_count > 0 {
    first_seen_is_first(line, index, partner, distance, point_count - 1)
  }
}

pub fn at_end(line: Line) -> List<Tile> {
  claim result.size == grid.tile_count
  claim every index in 0..grid.tile_count {
    result[index] == after(line.plan.tiles[index], all_touches(line, index))
  }

  partway(line, line.points.size)
}

fn clean(edit tiles: List<Tile>, line: Line, step: Size) {
  require step < line.points.size and tiles.size == grid.tile_count
  claim tiles.size == old tiles.size
  claim every index, tile in old tiles {
    tiles[index]
      == if touch.partner_on(line, step, index) is some(partner) {
        touched(tile, partner)
      } else {
        tile
      }
  }

  // A bend does the whole floor again at each move, so most tiles are passed over at a glance.
  (from, to) = (line.couple_at(max(step - 1, 0)), line.couple_at(step))
  row = to.hands.y / grid.tile_size
  for index in max(row - 2, 0) * grid.columns..min(row + 3, grid.rows) * grid.columns {
    now = tiles[index]
    may_sweep = touched(now, :broom) != now and touch.is_near(from.broom, to.broom, index)
    may_mop = touched(now, :mop) != now and touch.is_near(from.mop, to.mop, index)
    if (may_sweep or may_mop) and touch.partner_on(line, step, index) is some(partner) {
      tiles[index] = touched(now, partner)
    }
  }
}
