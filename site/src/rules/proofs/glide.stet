// How a straight move lies against a circle, once its places have been rounded.
part of glide

// This is Stewart's theorem.
proof fn mixed_length(ax: Int, ay: Int, bx: Int, by: Int, part: Int) {
  claim lengths.squared(mixed(ax, bx, part), mixed(ay, by, part))
    == stride * mixed(lengths.squared(ax, ay), lengths.squared(bx, by), part)
      - part * (stride - part) * lengths.squared(bx - ax, by - ay)
}

// If both ends are inside a circle round the origin, only rounding can take the move outside it.
proof fn stays_inside(from: Point, to: Point, part: Int, radius: Int) {
  require 0 <= part < stride and radius > 0
  require is_shorter(from.x, from.y, radius) and is_shorter(to.x, to.y, radius)

  spec x = mixed(from.x, to.x, part)
  spec y = mixed(from.y, to.y, part)
  claim is_shorter(x / stride, y / stride, radius + 2)

  mixed_length(from.x, from.y, to.x, to.y, part)
  prove part * (stride - part) * lengths.squared(to.x - from.x, to.y - from.y) >= 0
  prove mixed(lengths.squared(from.x, from.y), lengths.squared(to.x, to.y), part)
    < stride * radius * radius
}

// If both ends of a short move are outside a large circle, it cuts in by 3 at most, and rounding
// adds less than 2.
proof fn stays_outside(from: Point, to: Point, part: Int, center: Point, radius: Int) {
  require 0 <= part < stride and radius >= 1299
  require is_shorter(to.x - from.x, to.y - from.y, 172)
  require not is_shorter(from.x - center.x, from.y - center.y, radius)
    and not is_shorter(to.x - center.x, to.y - center.y, radius)

  spec x = mixed(from.x, to.x, part)
  spec y = mixed(from.y, to.y, part)
  claim not is_shorter(x / stride - center.x, y / stride - center.y, radius - 5)

  mixed_length(from.x - center.x, from.y - center.y, to.x - center.x, to.y - center.y, part)
  prove 0 <= part * (stride - part) <= 2500
  prove part * (stride - part) * lengths.squared(to.x - from.x, to.y - from.y) <= 2500 * 172 * 172

  // That bounds the exact place, and the rounded one is next to it.
  prove not is_shorter(x - stride * center.x, y - stride * center.y, stride * (radius - 3))
  lengths.triangle(
    stride * (x / stride - center.x),
    stride * (y / stride - center.y),
    stride * (radius - 5),
    x % stride,
    y % stride,
    2 * stride,
  )
}

// A head's place is rounded twice, once for the hands and once for the arm.
proof fn partway_is_between(place: Int, from: Int, to: Int, part: Int) {
  require 0 <= part < stride and ((place - from) * stride - (to - from) * part).abs() < 2 * stride
  claim min(from, to) - 2 <= place <= max(from, to) + 2
}
