// The path of the couple's joined hands. It's kept as points that are all one stride apart, so
// counting steps measures distance, and the line can't remember how quickly it was drawn.
import ./couple { Couple, stride }
import ./grid { Point }
import ./lengths { is_shorter }
import ./plan { Plan }

// A pointer that's this near to a point of the line is on that point. So the tip trails this far
// behind a drag, and the shaking of a slow hand adds no distance.
pub const slack = 400

pub type Line { pub readonly plan: Plan, pub readonly points: List<Point> }
  claim @points.size >= 1 and @points[0] == @plan.start
  // The line ends before the music does.
  claim @points.size - 1 <= @plan.bars * couple.steps_per_bar
  // Every step is a tenth of a tile, to within one percent.
  claim every i in 1..@points.size {
    99 * 99 <= @points[i].distance_squared(@points[i - 1]) <= 101 * 101
  }
  claim every i in 0..@points.size { @plan.has_space_at(@points[i]) }

pub fn Line.new(plan: Plan) -> Line { Line { plan, points: [plan.start] } }

pub fn Line.steps(self) -> Size { @points.size - 1 }
pub fn Line.length(self) -> Size { @steps() * stride }
pub fn Line.steps_left(self) -> Int { @plan.max_steps() - @steps() }
pub fn Line.tip(self) -> Point { @points[@steps()] }

pub fn Line.couple_at(self, step: Size) -> Couple {
  require step < @points.size
  claim result.hands == @points[step]

  // Neither partner is ever swung into a wall or a table.
  claim is_clear_of_walls(result.broom, 0) and is_clear_of_walls(result.mop, 0)
  claim every center in @plan.tables {
    is_clear_of_table(result.broom, center, 0) and is_clear_of_table(result.mop, center, 0)
  } by {
    arm_falls_short_of_table(result.hands, result.broom, center, couple.arm_length + 1, 0)
    arm_falls_short_of_table(result.hands, result.mop, center, couple.arm_length + 1, 0)
  }

  Couple(@points[step], step)
}

// In these, `leeway` is how far a partner's head may overlap what's in its way.
pub spec fn is_clear_of_walls(partner: Point, leeway: Int) -> Bool {
  apart = couple.head_radius - leeway
  apart <= partner.x <= grid.width - apart and apart <= partner.y <= grid.height - apart
}

pub spec fn is_clear_of_table(partner: Point, center: Point, leeway: Int) -> Bool {
  apart = plan.table_radius + couple.head_radius - leeway
  not is_shorter(partner.x - center.x, partner.y - center.y, apart)
}

pub proof fn arm_falls_short_of_table(
  hands: Point,
  partner: Point,
  center: Point,
  arm: Int,
  leeway: Int,
) {
  spec apart = plan.table_radius + couple.head_radius - leeway

  require apart > 0 and arm > 0 and is_shorter(hands.x - partner.x, hands.y - partner.y, arm)
  require not is_shorter(hands.x - center.x, hands.y - center.y, apart + arm)

  claim is_clear_of_table(partner, center, leeway)

  (across, down) = (partner.x - center.x, partner.y - center.y)
  lengths.triangle(across, down, apart, hands.x - partner.x, hands.y - partner.y, arm)
}

// Whatever their shapes, two lines have turned the couple alike after the same distance.
pub proof fn lines_turn_alike(one: Line, other: Line, step: Size) {
  require step < one.points.size and step < other.points.size

  spec here = one.couple_at(step)
  spec there = other.couple_at(step)
  claim here.broom.x - here.hands.x == there.broom.x - there.hands.x
  claim here.broom.y - here.hands.y == there.broom.y - there.hands.y
}

// Each step of a line turns the couple by the same angle, and a bar brings them right round.
pub proof fn a_line_turns_evenly(line: Line, step: Size, later: Size) {
  require step < later < line.points.size

  spec from = line.couple_at(step).arm()
  spec to = line.couple_at(later).arm()
  claim if later == step + 1 { couple.is_one_step_round(from.x, from.y, to.x, to.y) }
  claim if later == step + couple.steps_per_bar { from == to }

  if later == step + 1 {
    couple.each_step_turns_alike(line.points[step], line.points[later], step, later)
  }
}

pub fn Line.can_step_to(self, next: Point) -> Bool {
  @steps_left() > 0 and @plan.has_space_at(next) and is_one_step(@tip(), next)
}

pub fn is_one_step(from: Point, to: Point) -> Bool {
  (stride - 1) * (stride - 1) <= to.distance_squared(from) <= (stride + 1) * (stride + 1)
}

// Returns false if the step isn't allowed.
pub fn Line.step_to(edit self, next: Point) -> Bool {
  claim result == (old self).can_step_to(next)
  claim @points == if result { old @points + [next] } else { old @points }
  claim @plan == old @plan

  if not @can_step_to(next) { return false }
  @points.push(next)
  true
}

// Takes back the last steps, or all of them if there are fewer.
pub fn Line.rub_out(edit self, steps: Size) {
  claim @points == (old @points)[..max(old @points.size - steps, 1)]
  claim @plan == old @plan

  @points.truncate(max(@points.size - steps, 1))
}

// The line that goes by way of other points between two of its steps, or none if that isn't
// allowed.
pub fn Line.rerouted(self, from: Size, to: Size, by_way_of: [Point]) -> Line? {
  require from < to < @points.size
  claim if result is some(other) {
    other.plan == @plan and other.points == @points[..=from] + by_way_of + @points[to..]
  }

  var line = copy self
  line.rub_out(@steps() - from)
  for next in by_way_of + @points[to..] {
    if not line.step_to(next) { return none }
  }

  line
}
