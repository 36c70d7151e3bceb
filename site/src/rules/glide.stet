// Where the couple are seen to be, as they glide from one step to the next.
import ./couple { arm_length, stride }
import ./grid { Point }
import ./lengths { is_shorter }
import ./line { Line, arm_falls_short_of_table, is_clear_of_table, is_clear_of_walls }
import ./plan

part proofs/glide

// Going straight between steps cuts the corner of a turn, by less than a hundredth of a tile.
const leeway = 10

pub type Glide { pub readonly hands: Point, pub readonly broom: Point, pub readonly mop: Point }
  // The partners are exactly opposite each other, at very nearly arm's length from their hands.
  claim @broom.x + @mop.x == 2 * @hands.x and @broom.y + @mop.y == 2 * @hands.y
  claim is_shorter(@broom.x - @hands.x, @broom.y - @hands.y, arm_length + 3)
  claim not is_shorter(@broom.x - @hands.x, @broom.y - @hands.y, arm_length - leeway)

// The couple whose hands have come this far along the line.
pub fn Glide.new(line: Line, distance: Size) -> Glide {
  require distance <= line.length()

  spec behind = line.couple_at(distance / stride)
  spec ahead = line.couple_at(distance.ceil_div(stride))

  // At each step, they're just where the line has them.
  claim if distance % stride == 0 {
    result.hands == behind.hands and result.broom == behind.broom and result.mop == behind.mop
  }

  // In between, they've moved and turned by the share of the step that they've danced.
  claim is_partway(result.hands, behind.hands, ahead.hands, distance % stride)
  claim is_partway(result.arm(), behind.arm(), ahead.arm(), distance % stride)

  // Neither partner is seen to go into a wall or a table.
  claim is_clear_of_walls(result.broom, leeway) and is_clear_of_walls(result.mop, leeway)
  claim every center in line.plan.tables {
    is_clear_of_table(result.broom, center, leeway)
      and is_clear_of_table(result.mop, center, leeway)
  } by {
    stays_outside(
      behind.hands,
      ahead.hands,
      distance % stride,
      center,
      plan.table_radius + plan.clearance,
    )
    arm_falls_short_of_table(result.hands, result.broom, center, arm_length + 3, leeway)
    arm_falls_short_of_table(result.hands, result.mop, center, arm_length + 3, leeway)
  }

  from = line.couple_at(distance / stride)
  to = line.couple_at(distance.ceil_div(stride))
  part = distance % stride
  hands = between(from.hands, to.hands, part)
  arm = between(from.arm(), to.arm(), part)

  proof couple.each_step_turns_alike(from.hands, to.hands, distance / stride, distance / stride + 1)
  proof stays_inside(from.arm(), to.arm(), part, arm_length + 1)
  proof stays_outside(from.arm(), to.arm(), part, Point { x: 0, y: 0 }, arm_length - 1)
  proof lengths.sides_are_shorter(arm.x, arm.y, arm_length + 3)

  Glide {
    hands,
    broom: Point { x: hands.x + arm.x, y: hands.y + arm.y },
    mop: Point { x: hands.x - arm.x, y: hands.y - arm.y },
  }
}

fn Glide.arm(self) -> Point { Point { x: @broom.x - @hands.x, y: @broom.y - @hands.y } }

// Whether a place is `part` of a stride along the way, to a thousandth of a tile.
spec fn is_partway(place: Point, from: Point, to: Point, part: Int) -> Bool {
  ((place.x - from.x) * stride - (to.x - from.x) * part).abs() < stride
    and ((place.y - from.y) * stride - (to.y - from.y) * part).abs() < stride
}

// Whether a place is in the box that has these two at its corners, give or take some rounding.
pub spec fn is_between(place: Point, from: Point, to: Point) -> Bool {
  min(from.x, to.x) - 2 <= place.x <= max(from.x, to.x) + 2
    and min(from.y, to.y) - 2 <= place.y <= max(from.y, to.y) + 2
}

pub proof fn heads_stay_between_steps(line: Line, distance: Size) {
  require distance <= line.length()

  spec places = Glide(line, distance)
  spec behind = line.couple_at(distance / stride)
  spec ahead = line.couple_at(distance.ceil_div(stride))
  claim is_between(places.broom, behind.broom, ahead.broom)
  claim is_between(places.mop, behind.mop, ahead.mop)

  part = distance % stride
  partway_is_between(places.broom.x, behind.broom.x, ahead.broom.x, part)
  partway_is_between(places.broom.y, behind.broom.y, ahead.broom.y, part)
  partway_is_between(places.mop.x, behind.mop.x, ahead.mop.x, part)
  partway_is_between(places.mop.y, behind.mop.y, ahead.mop.y, part)
}

// Between steps too, two lines have turned the couple alike after the same distance.
pub proof fn glides_turn_alike(one: Line, other: Line, distance: Size) {
  require distance <= one.length() and distance <= other.length()

  spec here = Glide(one, distance)
  spec there = Glide(other, distance)
  claim here.broom.x - here.hands.x == there.broom.x - there.hands.x
  claim here.broom.y - here.hands.y == there.broom.y - there.hands.y

  line.lines_turn_alike(one, other, distance / stride)
  line.lines_turn_alike(one, other, distance.ceil_div(stride))
}

fn between(from: Point, to: Point, part: Int) -> Point {
  require 0 <= part < stride
  claim min(from.x, to.x) <= result.x <= max(from.x, to.x)
  claim min(from.y, to.y) <= result.y <= max(from.y, to.y)
  claim result.x == mixed(from.x, to.x, part) / stride
    and result.y == mixed(from.y, to.y, part) / stride

  Point {
    x: (from.x * (stride - part) + to.x * part) / stride,
    y: (from.y * (stride - part) + to.y * part) / stride,
  }
}

spec fn mixed(from: Int, to: Int, part: Int) -> Int { from * (stride - part) + to * part }
