// Who touches a tile as the couple glide from one step to the next.
import ./couple { head_radius, stride }
import ./glide { Glide }
import ./grid { Point }
import ./lengths
import ./line { Line }
import ./tile { Partner }

part proofs/touch

// Whether this partner's head is seen over the tile, when the hands have come this far.
pub spec fn is_seen_on(line: Line, distance: Size, partner: Partner, tile: Int) -> Bool {
  opaque

  require distance <= line.length()

  places = Glide(line, distance)
  (if partner == :broom { places.broom } else { places.mop }).reaches(tile, head_radius)
}

// Who touches the tile on the way to this step from the one before. It's never both of them, so
// there's no tie to break.
pub fn partner_on(line: Line, step: Size, tile: Int) -> Partner? {
  require step < line.points.size and 0 <= tile < grid.tile_count
  claim never panics
  claim every partner: Partner {
    (result == some(partner)) == any distance in max(step - 1, 0) * stride..=step * stride {
      is_seen_on(line, distance, partner, tile)
    }
  }

  claim result is none or is_in_reach(line.points[step], tile)
  claim if result is some(partner) {
    is_near(
      line.couple_at(max(step - 1, 0)).place_of(partner),
      line.couple_at(step).place_of(partner),
      tile,
    )
  }

  before = max(step - 1, 0)
  proof seen_at_step(line, before, tile)
  proof seen_at_step(line, step, tile)
  proof near_one_at_most(line, before, step, tile)
  prove every distance in before * stride..=step * stride {
    is_only_seen_near(line, before, step, distance, tile)
  } by {
    heads_stay_near(line, before, step, distance, tile)
  }

  // Most tiles can be settled without following the heads all the way.
  (from, to) = (line.couple_at(before), line.couple_at(step))
  if not is_near(from.broom, to.broom, tile) and not is_near(from.mop, to.mop, tile) { return none }
  if from.partner_on(tile) is some(partner) { return partner }
  if to.partner_on(tile) is some(partner) { return partner }

  for distance in before * stride..step * stride {
    invariant every earlier in before * stride..distance {
      not is_seen_on(line, earlier, :broom, tile) and not is_seen_on(line, earlier, :mop, tile)
    }

    proof seen_between_steps(line, distance, tile)
    places = Glide(line, distance)
    if places.broom.reaches(tile, head_radius) { return :broom }
    if places.mop.reaches(tile, head_radius) { return :mop }
  }

  none
}

// Nothing is touched that's more than two tiles from the one under the hands.
pub spec fn is_in_reach(hands: Point, tile: Int) -> Bool {
  (tile / grid.columns - hands.y / grid.tile_size).abs() <= 2
    and (tile % grid.columns - hands.x / grid.tile_size).abs() <= 2
}

// Whether a head that makes this move might reach the tile, allowing for rounding.
pub fn is_near(from: Point, to: Point, tile: Int) -> Bool {
  center = grid.center_of(tile)
  reach = grid.tile_size / 2 + head_radius + 2
  min(from.x, to.x) - reach < center.x < max(from.x, to.x) + reach
    and min(from.y, to.y) - reach < center.y < max(from.y, to.y) + reach
}
