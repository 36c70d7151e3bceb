import ./helpers { dusty_room }
import ./vector { whole }

fn is_even(points: [Point]) -> Bool {
  var is_all_even = true
  for i in 1..points.size {
    is_all_even = is_all_even and 9801 <= points[i].distance_squared(points[i - 1]) <= 10_201
  }

  is_all_even
}

test "a curve that's already in even steps keeps them, even at a hairpin" {
  xs = [3000, 3100, 3200, 3100, 3000, 3100]
  points = xs.map(x => Point { x, y: 5500 })
  expect along(dusty_room(), points.map(vector_of), 5, 100.0, 150.0) == points
}

test "a curve that's no whole number of steps long is paced from end to end" {
  // This is 48.2 steps long.
  corner = [vec2(3000.0, 3000.0), vec2(5000.0, 4350.0), vec2(7000.0, 3000.0)]
  points =
    along(dusty_room(), corner, each(48, 49), 100.0, 150.0) else panic("the steps didn't fit")
  expect points.first() == Point { x: 3000, y: 3000 }
    and points.last() == Point { x: 7000, y: 3000 }
  expect is_even(points) and points.any(point => (point.y - 4350).abs() < 100)
}

test "too few steps or too many don't fit" {
  corner = [vec2(3000.0, 3000.0), vec2(5000.0, 4350.0), vec2(7000.0, 3000.0)]
  expect along(dusty_room(), corner, each(1, 39, 44, 53), 100.0, 150.0) is none
}

test "steps along the very edge of a table's space are rounded away from it" {
  center = Point { x: 8500, y: 5500 }
  plan = dusty_room(tables: [center])
  arc = List.filled_by(201, i => {
    angle = F64(i) / 100.0
    vector_of(center) + vec2(angle.cos(), angle.sin()) * if i % 200 == 0 { 2402.0 } else { 2401.0 }
  })

  points = along(plan, arc, 48, 100.0, 150.0) else panic("the steps didn't fit")
  expect is_even(points) and points.all(point => plan.has_space_at(point))
}

test "a narrow spike is paced, wherever its point falls between two steps" {
  spike = [
    vec2(8000.0, 5000.0),
    vec2(4000.0, 5100.0),
    vec2(8000.0 + each(0.0, 40.0, 80.0, 120.0), 5200.0),
  ]
  steps = whole(length_of(spike) / 100.0)
  points = along(dusty_room(), spike, steps, length_of(spike) / F64(steps), 150.0)
    else panic("the steps didn't fit")
  expect is_even(points)
}
