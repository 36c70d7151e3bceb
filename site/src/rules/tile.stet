// What the broom and the mop do to one tile.

pub type Partner = broom | mop

// A tile begins the night either bare or dusty.
pub type Tile = bare | dusty | swept | shining | muddy

pub table touched(tile: Tile, partner: Partner) -> Tile {
  :bare or :dusty | :broom => :swept
  :dusty          | :mop   => :muddy
  :swept          | :mop   => :shining
  _               | _      => tile
}

// What a tile has become after these touches, the earliest of which comes first.
pub spec fn after(start: Tile, touches: [Partner]) -> Tile {
  latest = touches.last() else return start
  touched(after(start, touches[..touches.size - 1]), latest)
}

spec fn has_mop_after_broom(touches: [Partner]) -> Bool {
  any later in 0..touches.size { touches[later] == :mop and touches[..later].has(:broom) }
}

pub proof fn order_decides_a_dusty_tile(touches: [Partner]) {
  spec tile = after(:dusty, touches)
  spec is_broom_first = touches.first() == some(Partner.broom)
  claim (tile == :dusty) == touches.is_empty()
  claim (tile == :muddy) == (touches.first() == some(Partner.mop))
  claim (tile == :swept) == (is_broom_first and not touches.has(:mop))
  claim (tile == :shining) == (is_broom_first and touches.has(:mop))

  if touches.size > 0 { order_decides_a_dusty_tile(touches[..touches.size - 1]) }
}

pub proof fn order_decides_a_bare_tile(touches: [Partner]) {
  spec tile = after(:bare, touches)
  claim tile != :dusty and tile != :muddy
  claim (tile == :bare) == not touches.has(:broom)
  claim (tile == :shining) == has_mop_after_broom(touches)

  if touches.size > 0 { order_decides_a_bare_tile(touches[..touches.size - 1]) }
}

// No amount of dancing spoils work that has been done.
pub proof fn clean_tiles_stay_clean(touches: [Partner]) {
  claim after(:swept, touches) is :swept | :shining
  claim after(:shining, touches) == :shining

  if touches.size > 0 { clean_tiles_stay_clean(touches[..touches.size - 1]) }
}
