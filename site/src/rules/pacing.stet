// Lays even steps along a curve, from exactly its first place to exactly its last. This only
// proposes them, and the line decides.
import vectors { vec2 }
import ./grid { Point }
import ./line { is_one_step }
import ./plan { Plan }
import ./vector { Vector, nearest_point, vector_of }

// How far a point may be moved each way when it's rounded, to keep its steps even.
const max_rounding = 2

const max_corrections = 12

pub fn length_of(curve: [Vector]) -> F64 {
  var length = 0.0
  for i in 1..curve.size { length += (curve[i] - curve[i - 1]).length() }

  length
}

// The points of this many steps, with both ends. Returns none if they'd stray too far from the
// curve.
pub fn along(
  plan: Plan,
  curve: [Vector],
  steps: Size,
  step_length: F64,
  max_stray: F64,
) -> List<Point>? {
  require steps > 0 and curve.size > 1

  marks = evenly_marked(curve, steps)
  places = try chain_beside(marks, step_length)
  for i, place in places {
    if (place - marks[i]).length() > max_stray { return none }
  }

  rounded(plan, places)
}

// The curve's ends, and the places that cut it into parts of equal length.
fn evenly_marked(curve: [Vector], parts: Size) -> List<Vector> {
  spacing = length_of(curve) / F64(parts)
  var marks: List<Vector> = [curve[0]]
  var passed = 0.0
  for i in 1..curve.size {
    leg = (curve[i] - curve[i - 1]).length()
    while marks.size < parts and F64(marks.size) * spacing < passed + leg {
      marks.push(curve[i - 1].mix(curve[i], (F64(marks.size) * spacing - passed) / leg))
    }

    passed += leg
  }

  marks + [curve[curve.size - 1]]
}

// A chain with a link of this length for each gap between the marks. The links begin by pointing
// the way that the gaps do, and are then turned as little as they can be to reach the last mark.
fn chain_beside(marks: [Vector], link: F64) -> List<Vector>? {
  last = marks[marks.size - 1]
  var headings = headings_between(marks, link)
  for _ in 0..=max_corrections {
    var places: List<Vector> = [marks[0]]
    for i, heading in headings { places.push(places[i] + heading * link) }

    miss = last - places[headings.size]
    if miss.length() < 1.0 { return places[..headings.size] + [last] }
    turn_to_close(edit headings, miss / link)
  }

  none
}

// A gap that cuts a sharp corner is too short for a link, which would overshoot, and a taut chain
// can't take that up. So that link goes only as far ahead as its gap does, and sideways for the
// rest.
fn headings_between(marks: [Vector], link: F64) -> List<Vector> {
  var headings = List<Vector>()
  var heading = vec2(1.0, 0.0)
  for i in 1..marks.size {
    gap = (marks[i] - marks[i - 1]) / link
    heading = if gap.length() > 0.9 {
      gap / gap.length()
    } else {
      ahead = gap.dot(heading)
      vec2(ahead, (1.0 - ahead * ahead).sqrt().copysign(heading.cross(gap))).rotate(heading)
    }

    headings.push(heading)
  }

  headings
}

// This is one round of Newton's method. It finds the tug on the chain's end that would move it by
// `miss`, if each link swung as far as it's tugged sideways.
fn turn_to_close(edit headings: List<Vector>, miss: Vector) {
  // A chain that's dead straight can't give along its length, so this keeps the tug finite.
  least_give = 0.001
  var give_x = vec2(least_give, 0.0), give_y = vec2(0.0, least_give)
  for heading in headings {
    side = heading.perpendicular()
    give_x += side * side.x
    give_y += side * side.y
  }

  tug = vec2(miss.cross(give_y), give_x.cross(miss)) / give_x.cross(give_y)
  for edit heading in headings {
    side = heading.perpendicular()
    heading = (heading + side * side.dot(tug)).normalize_or_zero()
  }
}

// Rounding each place by itself would leave some steps uneven, or a hair inside a table. So this
// works back from the end to find the points that can still get there, and then takes the nearest.
fn rounded(plan: Plan, places: [Vector]) -> List<Point>? {
  last = places.size - 1
  var choices = List.filled(places.size, [nearest_point(places[last])].list())
  for i in reverse 1..last {
    choices[i] = points_around(places[i]).filter(point => {
      plan.has_space_at(point) and choices[i + 1].any(next => is_one_step(point, next))
    })

    if choices[i].is_empty() { return none }
  }

  var points: List<Point> = [nearest_point(places[0])]
  for i in 1..=last {
    in_reach = choices[i].filter(point => is_one_step(points[i - 1], point))
    points.push(try in_reach.min_by(point => (vector_of(point) - places[i]).length_squared()))
  }

  points
}

fn points_around(place: Vector) -> List<Point> {
  center = nearest_point(place)
  var points = List<Point>()
  for x in center.x - max_rounding..=center.x + max_rounding {
    for y in center.y - max_rounding..=center.y + max_rounding { points.push(Point { x, y }) }
  }

  points
}
