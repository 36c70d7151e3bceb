// Where the partners stand. They circle their joined hands once in each bar, and a bar is a
// distance along the line. Nothing here knows the time.
import math { tau }
import ./grid { Point }
import ./lengths
import ./tile { Partner }

// How far the hands travel in one step.
pub const stride = 100
pub const steps_per_beat = 16
pub const beats_per_bar = 3
pub const steps_per_bar = beats_per_bar * steps_per_beat
pub const half_bar = steps_per_bar / 2

// How far each partner is from the hands, and how far around itself it cleans.
pub const arm_length = 1300
pub const head_radius = 300

// The way from the hands to the broom. Its length is only rounded by a thousandth of a tile.
type Arm { x: i16, y: i16 }
  where (arm_length - 1) * (arm_length - 1) < x * x + y * y < (arm_length + 1) * (arm_length + 1)

// The broom begins each bar to the right of the hands, and goes round clockwise.
const arms: List<Arm> = List.filled_by(steps_per_bar, step => {
  angle = tau * F64(step) / F64(steps_per_bar)
  Arm { x: share_of_arm(angle.cos()), y: share_of_arm(angle.sin()) }
})

fn share_of_arm(share: F64) -> i16 {
  i16((share * F64(arm_length)).round().to_int_clamped(-arm_length, arm_length))
}

pub type Couple { pub readonly hands: Point, pub readonly broom: Point, pub readonly mop: Point }
  // The partners are exactly opposite each other, at arm's length from their hands.
  claim @broom.x + @mop.x == 2 * @hands.x and @broom.y + @mop.y == 2 * @hands.y
  claim @broom.distance_squared(@hands) > (arm_length - 1) * (arm_length - 1)
  claim @broom.distance_squared(@hands) < (arm_length + 1) * (arm_length + 1)

// The couple whose hands have come here in this many steps.
pub fn Couple.new(hands: Point, steps: Size) -> Couple {
  require hands.is_on_floor()
  claim result.hands == hands

  arm = arms[steps % steps_per_bar]
  Couple {
    hands,
    broom: Point { x: hands.x + arm.x, y: hands.y + arm.y },
    mop: Point { x: hands.x - arm.x, y: hands.y - arm.y },
  }
}

// The way from the hands to the broom.
pub fn Couple.arm(self) -> Point { Point { x: @broom.x - @hands.x, y: @broom.y - @hands.y } }

pub fn Couple.place_of(self, partner: Partner) -> Point {
  if partner == :broom { @broom } else { @mop }
}

// The partners are too far apart to touch one tile together, so there's never a tie to break.
pub fn Couple.partner_on(self, tile: Int) -> Partner? {
  claim (result == some(Partner.broom)) == @broom.reaches(tile, head_radius)
  claim (result == some(Partner.mop)) == @mop.reaches(tile, head_radius)

  spec span = grid.tile_size + 2 * head_radius
  prove not (-span < @broom.x - @mop.x < span and -span < @broom.y - @mop.y < span)
  if @broom.reaches(tile, head_radius) { return :broom }
  if @mop.reaches(tile, head_radius) { return :mop }
  none
}

// Wherever the line has led, the same distance gives the same turn, and so does a whole bar more.
pub proof fn turning_depends_only_on_distance(here: Point, there: Point, steps: Size, later: Size) {
  require here.is_on_floor() and there.is_on_floor()
  require later == steps or later == steps + steps_per_bar

  spec one = Couple(here, steps)
  spec other = Couple(there, later)
  claim one.broom.x - here.x == other.broom.x - there.x
  claim one.broom.y - here.y == other.broom.y - there.y
}

pub proof fn half_a_bar_swaps_them(hands: Point, steps: Size, later: Size) {
  require hands.is_on_floor() and later == steps + 24
  claim Couple(hands, later).broom == Couple(hands, steps).mop
  claim Couple(hands, later).mop == Couple(hands, steps).broom

  arms_come_in_opposite_pairs(steps % steps_per_bar)
}

proof fn arms_come_in_opposite_pairs(step: Int) {
  require 0 <= step < steps_per_bar

  spec opposite = (step + 24) % steps_per_bar
  claim arms[step].x + arms[opposite].x == 0 and arms[step].y + arms[opposite].y == 0
}

// Whether an arm has gone a 48th of a turn clockwise, which swings its end by 0.170 of a tile.
pub spec fn is_one_step_round(x: Int, y: Int, next_x: Int, next_y: Int) -> Bool {
  168 * 168 < lengths.squared(next_x - x, next_y - y) < 172 * 172 and x * next_y > y * next_x
}

pub proof fn each_step_turns_alike(here: Point, there: Point, steps: Size, next: Size) {
  require here.is_on_floor() and there.is_on_floor() and next == steps + 1

  spec from = Couple(here, steps).arm()
  spec to = Couple(there, next).arm()
  claim is_one_step_round(from.x, from.y, to.x, to.y)

  arms_are_evenly_spaced(steps % steps_per_bar)
}

proof fn arms_are_evenly_spaced(step: Int) {
  require 0 <= step < steps_per_bar

  spec next = (step + 1) % steps_per_bar
  claim is_one_step_round(arms[step].x, arms[step].y, arms[next].x, arms[next].y)
  claim is_well_to_one_side(arms[step].x, arms[step].y, arms[next].x, arms[next].y)
}

// All through a step, the broom is well to one side of the hands, or well above or below them.
pub spec fn is_well_to_one_side(x: Int, y: Int, next_x: Int, next_y: Int) -> Bool {
  min(x, next_x) > 900 or max(x, next_x) < -900 or min(y, next_y) > 900 or max(y, next_y) < -900
}

pub proof fn a_step_keeps_them_apart(here: Point, there: Point, steps: Size, next: Size) {
  require here.is_on_floor() and there.is_on_floor() and steps <= next <= steps + 1

  spec from = Couple(here, steps).arm()
  spec to = Couple(there, next).arm()
  claim is_well_to_one_side(from.x, from.y, to.x, to.y)

  arms_are_evenly_spaced(steps % steps_per_bar)
}
