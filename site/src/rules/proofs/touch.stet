// Why a tile that isn't near a partner's move can be passed over.
part of touch

proof fn seen_between_steps(line: Line, distance: Size, tile: Int) {
  require distance <= line.length() and 0 <= tile < grid.tile_count

  spec places = Glide(line, distance)
  claim is_seen_on(line, distance, :broom, tile) == places.broom.reaches(tile, head_radius)
  claim is_seen_on(line, distance, :mop, tile) == places.mop.reaches(tile, head_radius)
}

proof fn seen_at_step(line: Line, step: Size, tile: Int) {
  require step < line.points.size and 0 <= tile < grid.tile_count

  spec partner = line.couple_at(step).partner_on(tile)
  claim is_seen_on(line, step * stride, :broom, tile) == (partner == some(Partner.broom))
  claim is_seen_on(line, step * stride, :mop, tile) == (partner == some(Partner.mop))
}

spec fn is_only_seen_near(line: Line, before: Size, step: Size, distance: Size, tile: Int) -> Bool {
  require before <= step < line.points.size and distance <= line.length()

  (from, to) = (line.couple_at(before), line.couple_at(step))
  (not is_seen_on(line, distance, :broom, tile) or is_near(from.broom, to.broom, tile))
    and (not is_seen_on(line, distance, :mop, tile) or is_near(from.mop, to.mop, tile))
}

proof fn heads_stay_near(line: Line, before: Size, step: Size, distance: Size, tile: Int) {
  require step < line.points.size and before == max(step - 1, 0) and 0 <= tile < grid.tile_count
  require before * stride <= distance <= step * stride
  claim is_only_seen_near(line, before, step, distance, tile)

  glide.heads_stay_between_steps(line, distance)
}

proof fn near_one_at_most(line: Line, before: Size, step: Size, tile: Int) {
  require step < line.points.size and before == max(step - 1, 0) and 0 <= tile < grid.tile_count

  spec from = line.couple_at(before)
  spec to = line.couple_at(step)
  spec is_near_broom = is_near(from.broom, to.broom, tile)
  spec is_near_mop = is_near(from.mop, to.mop, tile)
  claim not (is_near_broom and is_near_mop)
  claim if is_near_broom or is_near_mop { is_in_reach(to.hands, tile) }

  couple.a_step_keeps_them_apart(from.hands, to.hands, before, step)
  lengths.sides_are_shorter(to.hands.x - from.hands.x, to.hands.y - from.hands.y, stride + 2)
  lengths.sides_are_shorter(from.arm().x, from.arm().y, couple.arm_length + 1)
  lengths.sides_are_shorter(to.arm().x, to.arm().y, couple.arm_length + 1)
}
