// Where a line is taken hold of, and how much of it bends. A hold is named by its step.
import ./couple { half_bar, steps_per_beat }
import ./grid { Point }
import ./line { Line }

// A press holds the line if it's this near to it, and further than this from its tip.
const grasp = grid.tile_size / 2
const tip_margin = grid.tile_size

// The steps at the two ends of what bends. The ends themselves stay put.
pub data Stretch { from: Size, to: Size }

pub fn stretch_around(line: Line, held: Size) -> Stretch {
  require held <= line.steps()

  Stretch { from: max(held - half_bar, 0), to: min(held + half_bar, line.steps()) }
}

// Whether no point is nearer to the place than this step's, and no later one is as near.
spec fn is_nearest(points: [Point], step: Int, place: Point) -> Bool {
  0 <= step < points.size and every other in 0..points.size {
    gap = points[other].distance_squared(place) - points[step].distance_squared(place)
    if other > step { gap > 0 } else { gap >= 0 }
  }
}

// The step that a press here holds, or none if it would draw.
pub fn under(line: Line, place: Point) -> Size? {
  claim if result is some(held) {
    is_nearest(line.points, held, place) and 0 < held < line.steps()
  }

  claim every step in 0..line.points.size {
    if is_nearest(line.points, step, place) {
      (result == some(step))
        == (step > 0
          and line.points[step].distance_squared(place) <= 500 * 500
          and line.tip().distance_squared(place) > 1000 * 1000)
    }
  }

  if line.tip().is_within(place, tip_margin) { return none }
  var nearest: Size = 0
  for step in 1..line.points.size {
    if line.points[step].distance_squared(place) <= line.points[nearest].distance_squared(place) {
      nearest = step
    }
  }

  if nearest == 0 or not line.points[nearest].is_within(place, grasp) { return none }
  nearest
}

// The nearest beat's dot on each side of a step. The start and the tip can't be held.
pub fn dot_before(step: Size) -> Size? {
  if step <= steps_per_beat { none } else { (step - 1) / steps_per_beat * steps_per_beat }
}

pub fn dot_after(line: Line, step: Size) -> Size? {
  dot = (step / steps_per_beat + 1) * steps_per_beat
  if dot < line.steps() { dot } else { none }
}
