// Has the couple change places at the tip. Only distance turns them, so a twirl is a little loop of
// ordinary steps, which is half a bar long and ends where it began.
import math { tau }
import vectors { vec2 }
import ./couple { half_bar, stride }
import ./grid { Point }
import ./line { Line, is_one_step }
import ./plan { Plan }
import ./rooms
import ./vector { nearest_point, vector_of }

part proofs/twirl

const origin = Point { x: 0, y: 0 }

// The points of a twirl, with both ends, as offsets from the tip.
type Loop { offsets: List<Point> }
  where offsets.size == half_bar + 1
    and offsets[0] == origin
    and offsets[half_bar] == origin
    and every i in 0..offsets.size {
      offsets[i].distance_squared(origin) < grid.tile_size * grid.tile_size
    }
    and every i in 1..offsets.size { is_one_step(offsets[i - 1], offsets[i]) }

// A circle wouldn't fit in a corner, so a loop is a teardrop with its point at the tip. It has a
// straight part at each end, and between them each step turns by the angle that makes it close.
const straight_steps = 5
const curl = 16.905 * tau / 360.0

// There's one for each of eight directions.
const loops: List<Loop> = List.filled_by(8, eighths => teardrop(tau * F64(eighths) / 8.0))

fn teardrop(direction: F64) -> Loop {
  turns = half_bar + 1 - 2 * straight_steps
  var place = vec2(0.0, 0.0)
  var offsets: List<Point> = [origin]
  for step in 1..=half_bar {
    turned = F64((step - straight_steps).clamp(0, turns)) - F64(turns) / 2.0
    heading = direction + tau / 4.0 + curl * turned
    place += vec2(heading.cos(), heading.sin()) * F64(stride)
    offsets.push(nearest_point(place))
  }

  Loop { offsets }
}

pub fn has_music_for_one(line: Line) -> Bool { line.steps_left() >= half_bar }

// Adds a twirl, or nothing if there isn't the music for all of it.
pub fn add(edit line: Line) {
  spec before = old line
  spec is_added = before.steps() + 24 <= 48 * before.plan.bars

  // Nothing changes that was drawn before, and the tip stays exactly where it was.
  claim line.plan == before.plan and line.points[..=before.steps()] == before.points
  claim line.tip() == before.tip()

  // It takes exactly half a bar, all within a tile of the tip, and the partners change places.
  claim line.steps() == before.steps() + if is_added { 24 } else { 0 }
  claim every step in before.steps()..=line.steps() {
    line.points[step].distance_squared(before.tip()) < 1000 * 1000
  }

  claim if is_added {
    line.couple_at(line.steps()).broom == before.couple_at(before.steps()).mop
      and line.couple_at(line.steps()).mop == before.couple_at(before.steps()).broom
  }

  claim never panics except [there_is_no_space]

  if not has_music_for_one(line) { return }
  add_loop(edit line, smoothest_fit(line) else there_is_no_space())
  proof couple.half_a_bar_swaps_them(line.tip(), before.steps(), line.steps())
}

fn add_loop(edit line: Line, shape: Loop) {
  require has_music_for_one(line) and fits(line.plan, line.tip(), shape)

  spec before = old line
  claim line.plan == before.plan and line.steps() == before.steps() + half_bar
  claim line.points[..=before.steps()] == before.points
  claim every step in before.steps()..=line.steps() {
    line.points[step] == moved(before.tip(), shape.offsets[step - before.steps()])
  }

  claim never panics

  tip = line.tip()
  for i in 1..=half_bar {
    invariant line.plan == before.plan and line.steps() == before.steps() + i - 1
    invariant line.points[..=before.steps()] == before.points

    // The steps so far have followed the loop.
    invariant every step in before.steps()..=line.steps() {
      line.points[step] == moved(tip, shape.offsets[step - before.steps()])
    }

    prove line.tip() == moved(tip, shape.offsets[i - 1])
    prove is_one_step(shape.offsets[i - 1], shape.offsets[i])
    prove before.plan.has_space_at(moved(tip, shape.offsets[i]))
    if not line.step_to(moved(tip, shape.offsets[i])) { panic("a twirl's step isn't allowed") }
  }
}

fn there_is_no_space() -> never { panic("the room has no space to twirl here") }

fn smoothest_fit(line: Line) -> Loop? {
  claim if result is some(shape) { fits(line.plan, line.tip(), shape) }
  claim every number in 0..loops.size {
    if fits(line.plan, line.tip(), loops[number]) { result is not none }
  }

  claim never panics

  fitting = loops.filter(shape => fits(line.plan, line.tip(), shape))
  fitting.max_by(shape => smoothness(line, shape))
}

fn fits(plan: Plan, tip: Point, shape: Loop) -> Bool {
  require tip.is_on_floor()
  claim never panics

  shape.offsets.all(offset => plan.has_space_at(moved(tip, offset)))
}

// However tight the place that a line has come to, in any of the rooms, there's space to twirl.
pub proof fn a_twirl_fits_anywhere(number: Size, line: Line) {
  require number < rooms.all.size and line.plan == rooms.all[number].plan
  claim smoothest_fit(line) is not none

  prove is_each_room_known

  some_loop_fits(line.plan, line.tip())
}

// Whether the half bar up to this step is a twirl, just as it was added.
pub fn ends_at(line: Line, step: Size) -> Bool {
  require step <= line.steps()

  if step < half_bar or line.points[step - half_bar] != line.points[step] { return false }
  loops.any(shape => {
    line.points[step - half_bar..=step]
      == shape.offsets.map(offset => moved(line.points[step], offset))
  })
}

// Goes back past any twirls that end at this step, to where the first of them began.
pub fn step_before_any(line: Line, step: Size) -> Size {
  var first = step
  while ends_at(line, first) { first -= half_bar }

  first
}

fn moved(place: Point, by: Point) -> Point { Point { x: place.x + by.x, y: place.y + by.y } }

// How nearly a loop sets off and comes back the way that the line is going. At the start, that's
// taken to be to the right.
fn smoothness(line: Line, shape: Loop) -> F64 {
  heading = if line.steps() == 0 {
    vec2(1.0, 0.0)
  } else {
    vector_of(line.tip()) - vector_of(line.points[line.steps() - 1])
  }

  heading.dot(vector_of(shape.offsets[1]) - vector_of(shape.offsets[half_bar - 1]))
}
