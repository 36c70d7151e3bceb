// Bends the middle of a line. A bend is worked out afresh from the old line each time, so it can't
// remember the pointer's route or speed.
import vectors { vec2 }
import ./couple { stride }
import ./grid { Point }
import ./hold { Stretch }
import ./line { Line }
import ./pacing
import ./plan
import ./ribbon { Ribbon }
import ./vector { Vector, vector_of, whole }

// How far the held point may be from where it's aimed, so that the stretch is whole steps long.
const tolerance = 240.0

// How far the steps may stray from the curve. A small pull allows less.
const max_stray = 300.0

// A curve may graze a wall or a table by this much, since its steps can be rounded clear.
const graze = 1.0

// If steps don't fit the very curve, they're tried on these neighbors of it, the nearest first.
const shifts: List<Vector> = List
  .filled_by(49, i => vec2(F64(i / 7 - 3), F64(i % 7 - 3)) * 60.0)
  .filter(shift => shift.length() < 200.0)
  .sorted_by(shift => whole(shift.length()))

pub type Obstacle = wall | table | music

// `held` is the step of the new line that the held point has come to.
pub data Bend { line: Line, held: Size, stopped_by: Obstacle? = none }

// Whether another line begins as this one does up to a step, and ends as it does from a later one.
spec fn differ_only_in(from: Int, to: Int, line: Line, other: Line) -> Bool {
  rejoins = to + other.points.size - line.points.size
  other.plan == line.plan
    and 0 <= from < to < line.points.size
    and from < rejoins
    and other.points[..=from] == line.points[..=from]
    and other.points[rejoins..] == line.points[to..]
}

// Pulls the point at one step of a line by this much, or as far that way as it can go.
pub fn pull(line: Line, held: Size, by: Point) -> Bend {
  require 0 < held < line.steps()

  // Nothing moves that's more than half a bar from the held point, and nor do the start or the tip.
  claim differ_only_in(max(held - 24, 0), min(held + 24, line.steps()), line, result.line)
  claim if by.x == 0 and by.y == 0 { result.line == line and result.stopped_by is none }

  if by.x == 0 and by.y == 0 { return Bend { line, held } }
  (stretch, ribbon) = (hold.stretch_around(line, held), Ribbon(line, held))
  direction = vector_of(by) / vector_of(by).length()
  var (distance, stopped_by) =
    sweep(line, stretch, ribbon, direction, whole(vector_of(by).length()))
  while distance > 0 {
    aim = direction * F64(distance)
    for shift in shifts {
      if 2.0 * shift.length() > F64(distance) { break }
      bend = paced(line, stretch, ribbon, aim + shift.rotate(direction)) else continue
      moved = vector_of(bend.line.points[bend.held]) - vector_of(line.points[held])
      if (moved - aim).length() <= tolerance { return Bend { ..bend, stopped_by } }
    }

    // The curve has space, but its steps need a little more, as at a sharp corner on a wall.
    nearby = obstacle_to(line, stretch, ribbon.pulled(aim), tolerance)
    if nearby is not none and F64(distance) > tolerance { stopped_by = nearby }
    distance -= stride
  }

  Bend { line, held, stopped_by }
}

// How far the pull can go before something is in the way. It feels its way there a little at a
// time, so it can't come out on the far side of a table.
fn sweep(
  line: Line,
  stretch: Stretch,
  ribbon: Ribbon,
  direction: Vector,
  wanted: Int,
) -> (Int, Obstacle?) {
  var distance = 0
  var stopped_by: Obstacle? = none
  for advance in [100, 10, 1] {
    while distance < wanted {
      next = min(distance + advance, wanted)
      stopped_by = obstacle_to(line, stretch, ribbon.pulled(direction * F64(next)), -graze)
      if stopped_by is not none { break }
      distance = next
    }
  }

  (distance, stopped_by)
}

// What keeps this curve from taking the stretch's place, with this much to spare.
fn obstacle_to(line: Line, stretch: Stretch, curve: [Vector], spare: F64) -> Obstacle? {
  from_wall = F64(plan.clearance) + spare
  from_table = from_wall + F64(plan.table_radius)
  for place in curve {
    if not from_wall <= place.x <= F64(grid.width) - from_wall { return :wall }
    if not from_wall <= place.y <= F64(grid.height) - from_wall { return :wall }
    for center in line.plan.tables {
      if (place - vector_of(center)).length() < from_table { return :table }
    }
  }

  steps = steps_in(pacing.length_of(curve) + spare)
  if steps - (stretch.to - stretch.from) > line.steps_left() { :music } else { none }
}

fn steps_in(length: F64) -> Int { whole(length / F64(stride)) }

// The line with steps along the pulled ribbon. It's best if they're just long enough to follow it
// exactly. Failing that they're nearer to a stride, and the bend is a little fuller or flatter.
fn paced(line: Line, stretch: Stretch, ribbon: Ribbon, by: Vector) -> Bend? {
  curve = ribbon.pulled(by)
  length = pacing.length_of(curve)
  nearest = steps_in(length)
  for steps in [nearest, if F64(nearest * stride) < length { nearest + 1 } else { nearest - 1 }] {
    if steps < 1 { continue }
    for give in [1.0, 0.7, 0.4] {
      step_length = (length / F64(steps)).clamp(F64(stride) - give, F64(stride) + give)
      points = pacing.along(line.plan, curve, steps, step_length, min(by.length(), max_stray))
        else continue
      bent = line.rerouted(stretch.from, stretch.to, points[1..steps]) else continue
      share = pacing.length_of(curve[..=ribbon.held]) / length
      return Bend { line: bent, held: stretch.from + whole(share * F64(steps)) }
    }
  }

  none
}
