// Turns the movements of a pointer into steps. This only proposes them, and the line decides.
import math { tau }
import ./couple { stride }
import ./grid { Point }
import ./line { Line, slack }
import ./retracing { Trail }

// A quick drag is reported in a few long moves, and a slow one in many short ones. Only the places
// where they cross a mesh this fine are followed, and those are the same at any speed.
const mesh_size = 20

// A step that's blocked may swerve by a multiple of this angle, to slide along what's in the way.
const swerve_angle = tau / 90.0
const max_swerves = 21

// Leads the line to a place that was pressed, unless the press just takes hold of its tip.
pub fn press(edit line: Line, place: Point) {
  pointer = place.nearest_on_floor()
  if not line.tip().is_within(pointer, slack) { approach(edit line, pointer, stride / 2) }
}

// A pointer that's dragging. It belongs to one line, which nothing else may change meanwhile.
pub type Drag { place: Point, trail: Trail }

pub fn Drag.new(place: Point) -> Drag { Drag { place, trail: Trail() } }

// Follows a pointer that has moved. Going back along the line rubs it out.
pub fn Drag.move_to(edit self, edit line: Line, to: Point) {
  for place in crossings(@place, to) {
    // Moving `to` onto the floor instead would bend a long move more than several short ones.
    pointer = place.nearest_on_floor()
    @trail.retrace(edit line, pointer)
    if @trail.has_left(line, pointer) {
      @trail = Trail()
      approach(edit line, pointer, slack)
    }
  }

  @place = to
}

// Where a move crosses the mesh, in order. Its start belongs to the move before it.
fn crossings(from: Point, to: Point) -> List<Point> {
  (across, down) = (to.x - from.x, to.y - from.y)
  var places = List<Point>()
  for x in mesh_lines(from.x, to.x) {
    places.push(Point { x, y: from.y + (down * (x - from.x)).floor_div(across) })
  }

  for y in mesh_lines(from.y, to.y) {
    places.push(Point { x: from.x + (across * (y - from.y)).floor_div(down), y })
  }

  places.sorted_by(place => place.distance_squared(from))
}

fn mesh_lines(from: Int, to: Int) -> List<Int> {
  var lines = List<Int>()
  for number in min(from, to).ceil_div(mesh_size)..=max(from, to).floor_div(mesh_size) {
    if number * mesh_size != from { lines.push(number * mesh_size) }
  }

  lines
}

fn approach(edit line: Line, target: Point, gap: Int) {
  while not line.tip().is_within(target, gap) {
    if not step_toward(edit line, target) { return }
  }
}

// Returns false if no step that's allowed would come any nearer.
pub fn step_toward(edit line: Line, target: Point) -> Bool {
  if line.steps_left() == 0 { return false }
  tip = line.tip()
  heading = F64(target.y - tip.y).atan2(F64(target.x - tip.x))
  for swerves in 0..=max_swerves {
    for side in [1, -1] {
      next = stride_from(tip, heading + F64(side * swerves) * swerve_angle)
      if swerves > 0 and is_shuffling(line, next, target) { continue }
      is_nearer = next.distance_squared(target) < tip.distance_squared(target)
      if is_nearer and line.step_to(next) { return true }
    }
  }

  false
}

// A tip that's held off by a wall or a table is never within the slack of the pointer. It could
// step to and fro there, and wind the couple on unseen. So it only turns back for a target that's
// more than the slack ahead of it in the new direction.
fn is_shuffling(line: Line, next: Point, target: Point) -> Bool {
  if line.steps() == 0 { return false }
  is_turning_back = dot_product(line.tip(), next, line.points[line.steps() - 1]) > 0
  is_turning_back and dot_product(line.tip(), next, target) <= slack * stride
}

fn dot_product(origin: Point, one: Point, other: Point) -> Int {
  (one.x - origin.x) * (other.x - origin.x) + (one.y - origin.y) * (other.y - origin.y)
}

fn stride_from(from: Point, heading: F64) -> Point {
  Point { x: from.x + share_of_stride(heading.cos()), y: from.y + share_of_stride(heading.sin()) }
}

fn share_of_stride(share: F64) -> Int {
  (share * F64(stride)).round().to_int_clamped(-stride, stride)
}
