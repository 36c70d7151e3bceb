// Geometry for the claims. Lengths are compared by their squares, which are whole numbers.

pub spec fn squared(across: Int, down: Int) -> Int { across * across + down * down }

pub spec fn is_shorter(across: Int, down: Int, limit: Int) -> Bool {
  squared(across, down) < limit * limit
}

// If one move is shorter than `a` and another than `b`, together they're shorter than `a + b`.
pub proof fn triangle(ax: Int, ay: Int, a: Int, bx: Int, by: Int, b: Int) {
  require a > 0 and b > 0
  claim if is_shorter(ax, ay, a) and is_shorter(bx, by, b) { is_shorter(ax + bx, ay + by, a + b) }

  if is_shorter(ax, ay, a) and is_shorter(bx, by, b) {
    weighted = b * squared(ax, ay) + a * squared(bx, by)
    prove squared(b * ax - a * bx, b * ay - a * by) >= 0
    prove a * b * squared(ax + bx, ay + by) <= (a + b) * weighted
    prove (a + b) * weighted < (a + b) * (a * b * (a + b))
  }
}

pub proof fn sides_are_shorter(across: Int, down: Int, limit: Int) {
  require limit > 0 and is_shorter(across, down, limit)
  claim across.abs() < limit and down.abs() < limit
}
