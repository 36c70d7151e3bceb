// Has the couple change places at the tip. Only distance turns them, so a twirl is a little loop of
// ordinary steps, which is half a bar long and ends where it began.
import math { tau }
import vectors { vec2 }
import ./couple { stride }
import ./grid { Point }
import ./hold { half_bar }
import ./line { Line, is_one_step }
import ./pacing { vector_of }

const origin = Point { x: 0, y: 0 }

// The points of a twirl, with both ends, as offsets from the tip.
type Loop = List<Point>
  where it.size == half_bar + 1
    and it[0] == origin
    and it[half_bar] == origin
    and it.all(offset => offset.distance_squared(origin) < grid.tile_size * grid.tile_size)

// A circle wouldn't fit in a corner, so a loop is a teardrop with its point at the tip. It has a
// straight part at each end, and between them each step turns by the angle that makes it close.
const straight_steps = 5
const curl = 16.905 * tau / 360.0

// There's one for each of eight directions.
const loops: List<Loop> = List.filled_by(8, eighths => teardrop(tau * F64(eighths) / 8.0))

fn teardrop(direction: F64) -> List<Point> {
  turns = half_bar + 1 - 2 * straight_steps
  var place = vec2(0.0, 0.0)
  var offsets: List<Point> = [origin]
  for step in 1..=half_bar {
    turned = F64((step - straight_steps).clamp(0, turns)) - F64(turns) / 2.0
    heading = direction + tau / 4.0 + curl * turned
    place += vec2(heading.cos(), heading.sin()) * F64(stride)
    offsets.push(pacing.nearest_point(place))
  }

  offsets
}

pub fn has_music_for_one(line: Line) -> Bool { line.steps_left() >= half_bar }

// Adds a twirl, or nothing if there isn't the music for all of it.
pub fn add(edit line: Line) {
  if not has_music_for_one(line) { return }
  tip = line.tip()
  fitting = loops.filter(offsets => {
    offsets.all(offset => line.plan.has_space_at(moved(tip, offset)))
  })

  smoothest = fitting.max_by(offsets => smoothness(line, offsets))
    else panic("the room has no space to twirl here")
  for offset in smoothest[1..] {
    if not line.step_to(moved(tip, offset)) { panic("a twirl's step is uneven") }
  }
}

// Whether the half bar up to this step is a twirl, just as it was added.
pub fn ends_at(line: Line, step: Size) -> Bool {
  require step <= line.steps()

  if step < half_bar or line.points[step - half_bar] != line.points[step] { return false }
  loops.any(offsets => {
    line.points[step - half_bar..=step] == offsets.map(offset => moved(line.points[step], offset))
  })
}

// Goes back past any twirls that end at this step, to where the first of them began.
pub fn step_before_any(line: Line, step: Size) -> Size {
  var first = step
  while ends_at(line, first) { first -= half_bar }

  first
}

fn moved(place: Point, by: Point) -> Point { Point { x: place.x + by.x, y: place.y + by.y } }

// How nearly a loop sets off and comes back the way that the line is going. At the start, that's
// taken to be to the right.
fn smoothness(line: Line, offsets: Loop) -> F64 {
  heading = if line.steps() == 0 {
    vec2(1.0, 0.0)
  } else {
    vector_of(line.tip()) - vector_of(line.points[line.steps() - 1])
  }

  heading.dot(vector_of(offsets[1]) - vector_of(offsets[half_bar - 1]))
}
