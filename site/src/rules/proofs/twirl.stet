// Why there's always a loop that fits. It leads away from the tables, unless a wall is near, and
// then it's too short to get back to them. Midway between two tables, it goes along the gap.
part of twirl

// A room with its tables anywhere else would need its own reasons.
fn has_known_tables(tables: [Point]) -> Bool {
  tables.all(center => center.y == 5500 and center.x == 8500)
    or tables.all(center => center.y == 5500 and center.x is 5500 | 11_500)
}

// The build works these out, since a proof can't run a long loop.
const is_each_room_known: Bool = rooms.all.all(room => has_known_tables(room.plan.tables))

const is_each_loop_boxed: Bool = is_boxed(1, 0, 736, 0, 736)
  and is_boxed(2, -339, 339, 0, 902)
  and is_boxed(3, -736, 0, 0, 736)
  and is_boxed(5, -736, 0, -736, 0)
  and is_boxed(6, -339, 339, -902, 0)
  and is_boxed(7, 0, 736, -736, 0)

// Whether the loop with this number stays inside these edges.
fn is_boxed(number: Int, left: Int, right: Int, top: Int, bottom: Int) -> Bool {
  loops[number].offsets.all(offset => left <= offset.x <= right and top <= offset.y <= bottom)
}

// The number of a loop that fits. Before 2337, or beyond 8663 or 14,663, a wall is too near for one
// that goes toward it.
spec fn roomy_loop(tables: [Point], tip: Point) -> Int {
  goes_down = tip.y < 2337 or 5500 <= tip.y <= 8663
  if tables.all(center => center.x == 8500) {
    goes_right = tip.x < 2337 or 8500 <= tip.x <= 14_663
    return diagonal(goes_right, goes_down)
  }

  if 8350 < tip.x < 8650 {
    return if tip.y < 5500 { 2 } else { 6 }
  }

  diagonal(tip.x < 2337 or 5500 <= tip.x <= 8350 or 11_500 <= tip.x <= 14_663, goes_down)
}

spec fn diagonal(goes_right: Bool, goes_down: Bool) -> Int {
  if goes_down {
    if goes_right { 1 } else { 3 }
  } else {
    if goes_right { 7 } else { 5 }
  }
}

proof fn some_loop_fits(room: Plan, tip: Point) {
  require has_known_tables(room.tables) and room.has_space_at(tip)

  spec shape = loops[roomy_loop(room.tables, tip)]
  claim fits(room, tip, shape)

  prove is_each_loop_boxed
  prove every offset in shape.offsets {
    every center in room.tables { center.distance_squared(moved(tip, offset)) >= 2401 * 2401 }
  } by {
    stays_clear(tip.x - center.x, tip.y - center.y, offset.x, offset.y)
  }
}

// A move keeps clear of a table if it ends well to one side, or comes no nearer either way.
proof fn stays_clear(x: Int, y: Int, across: Int, down: Int) {
  require x * x + y * y >= 2401 * 2401
  require (x + across).abs() >= 2401
    or (y + down).abs() >= 2401
    or ((x + across).abs() >= x.abs() and (y + down).abs() >= y.abs())
  claim (x + across) * (x + across) + (y + down) * (y + down) >= 2401 * 2401
}
