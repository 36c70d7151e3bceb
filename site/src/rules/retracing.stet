// Decides how much of the line a drag has gone back over. A twirl goes whole or not at all, and the
// pointer may go round its loop or skip it.
import ./couple { half_bar, stride }
import ./grid { Point }
import ./line { Line, slack }
import ./twirl

// A twirl holds still this far from its end, so that a finger which takes hold just behind it can
// set off sideways without rubbing it out.
const twirl_slack = 600

// A hand on its way back may turn into a loop this many steps before it gets to the loop's end.
const shortcut_steps = twirl_slack / stride

// A drag has gone round a loop once it has passed this near to all of it, and is as near to its
// end. That's well under half a loop's width, so going across and back doesn't count.
const loop_margin = 250

// What a pointer has gone back over since it last drew. A twirl can keep that on the floor until
// it's clear where the pointer is going.
pub type Trail {
  // Steps from the tip backward, leaving out the loops.
  way_back: List<Size> = [],
  // The steps of the last twirl that the pointer has been near.
  passed: Set<Size> = Set(),
}

pub fn Trail.new() -> Trail { Trail {} }

// Rubs out what the pointer has gone back over. Returns false if it has left the line, and so may
// draw. It hasn't while it's on a twirl, since it may be on its way round.
pub fn Trail.retrace(edit self, edit line: Line, pointer: Point) -> Bool {
  @extend_way_back(line, pointer)
  @go_round(edit line, pointer)
  while not twirl.ends_at(line, line.steps()) {
    if not is_going_back(line, line.steps(), pointer, slack) { break }
    @rub_out_after(edit line, line.steps() - 1)
  }

  if line.tip().is_within(pointer, slack) { return true }

  // The pointer has left the tip, but it may have skipped a loop and be further back.
  nearest = @way_back.min_by(step => line.points[step].distance_squared(pointer))
    else panic("the way back is empty")
  twirl_end = @twirl_under(line, pointer)
  if line.points[nearest].is_within(pointer, slack) {
    @rub_out_after(edit line, max(nearest, twirl_end else 0))
  } else if twirl_end is none {
    self = Trail()
    return false
  }

  true
}

fn Trail.extend_way_back(edit self, line: Line, pointer: Point) {
  if @way_back.is_empty() { @way_back.push(twirl.step_before_any(line, line.steps())) }
  loop {
    twirl_end = @twirl_under(line, pointer)
    is_shortcut = twirl_end is some(end) and end < @earliest()
    reach = if twirl_end is none { slack } else { twirl_slack }
    if not is_shortcut and not is_going_back(line, @earliest(), pointer, reach) { return }
    @way_back.push(twirl.step_before_any(line, @earliest() - 1))
  }
}

fn Trail.earliest(self) -> Size { @way_back[@way_back.size - 1] }

// Whether the pointer is within reach of this step, and nearer to the one before.
fn is_going_back(line: Line, step: Size, pointer: Point, reach: Int) -> Bool {
  if step == 0 or not line.points[step].is_within(pointer, reach) { return false }
  line.points[step - 1].distance_squared(pointer) < line.points[step].distance_squared(pointer)
}

// Rubs out a twirl by the tip, if this takes the pointer all the way round it in either direction.
fn Trail.go_round(edit self, edit line: Line, pointer: Point) {
  end = last_twirl(line, line.steps(), _ => true) else return
  for step in end - half_bar..end {
    if line.points[step].is_within(pointer, loop_margin) { @passed.add(step) }
  }

  if @passed.size == half_bar and line.points[end].is_within(pointer, loop_margin) {
    @rub_out_after(edit line, end - half_bar)
  }
}

// The end of the latest twirl that the pointer is on, of those that it has come back to.
fn Trail.twirl_under(self, line: Line, pointer: Point) -> Size? {
  last_twirl(line, @earliest(), end => {
    line.points[end].is_within(pointer, twirl_slack)
      or line.points[end - half_bar..end].any(point => point.is_within(pointer, slack))
  })
}

// The end of the latest twirl that's wanted, of those after this step or a shortcut before it.
fn last_twirl(line: Line, from: Size, is_wanted: fn(Size) -> Bool) -> Size? {
  var first = from
  for _ in 0..shortcut_steps { first = twirl.step_before_any(line, max(first - 1, 0)) }
  for end in reverse first..=line.steps() {
    if twirl.ends_at(line, end) and is_wanted(end) { return end }
  }

  none
}

fn Trail.rub_out_after(edit self, edit line: Line, step: Size) {
  line.rub_out(line.steps() - step)
  @way_back.retain(earlier => earlier <= step)
  @passed.retain(earlier => earlier < step)
}
