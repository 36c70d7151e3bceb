// Decides how much of the line a drag has gone back over. A twirl goes whole or not at all, and the
// pointer may go round its loop or skip it.
import ./couple { half_bar, stride }
import ./grid { Point }
import ./line { Line, slack }
import ./twirl

// A twirl holds still this far from its end, so that a finger which takes hold just behind it can
// set off sideways without rubbing it out.
const twirl_slack = 600

// A hand on its way back may turn into a loop this many steps before it gets to the loop's end.
const shortcut_steps = twirl_slack / stride

// A drag has gone round a loop once it has passed this near to all of it, and is as near to its
// end. That's well under half a loop's width, so going across and back doesn't count.
const loop_margin = 250

// What a pointer has gone back over since it last drew. A twirl stays on the floor until it's clear
// where the pointer is going, so the pointer can be well behind the tip.
pub type Trail {
  // The steps that it has followed, from the tip backward, leaving out the twirls' loops.
  way_back: List<Size> = [],
  // The steps of the twirl by the tip that it has been near.
  passed: Set<Size> = Set(),
}

pub fn Trail.new() -> Trail { Trail {} }

// Follows the pointer to this place, and rubs out what it has gone back over.
pub fn Trail.retrace(edit self, edit line: Line, pointer: Point) {
  @extend_way_back(line, pointer)
  @rub_out_circled_twirl(edit line, pointer)
  @rub_out_plain_steps(edit line, pointer)
  @rub_out_skipped_twirls(edit line, pointer)
}

// Whether a pointer that has been retraced is off the line, and so may draw. It isn't while it's on
// a twirl, since it may be on its way round.
pub fn Trail.has_left(self, line: Line, pointer: Point) -> Bool {
  not line.tip().is_within(pointer, slack) and @twirl_under(line, pointer) is none
}

// Adds the steps that the pointer has now followed, and rubs nothing out. The way back grows a step
// at a time, so that a pointer which merely crosses an earlier part of the line hasn't gone back to
// it. A twirl ends where it began, so the way back goes straight past its loop.
fn Trail.extend_way_back(edit self, line: Line, pointer: Point) {
  if @way_back.is_empty() { @way_back.push(twirl.step_before_any(line, line.steps())) }
  loop {
    twirl_end = @twirl_under(line, pointer)

    // A pointer that has turned into a loop early has followed the steps that it cut off.
    is_shortcut = twirl_end is some(end) and end < @earliest()

    // A twirl lets the pointer stray further without drawing, so it's followed from as far away.
    reach = if twirl_end is none { slack } else { twirl_slack }
    if not is_shortcut and not is_going_back(line, @earliest(), pointer, reach) { return }
    @way_back.push(twirl.step_before_any(line, @earliest() - 1))
  }
}

// The twirl by the tip goes once the pointer has been all the way round it, in either direction.
fn Trail.rub_out_circled_twirl(edit self, edit line: Line, pointer: Point) {
  end = twirl_by_tip(line) else return
  for step in end - half_bar..end {
    if line.points[step].is_within(pointer, loop_margin) { @passed.add(step) }
  }

  if @passed.size == half_bar and line.points[end].is_within(pointer, loop_margin) {
    @rub_out_after(edit line, end - half_bar)
  }
}

// The tip follows the pointer back a step at a time, but stops at a twirl, which only goes whole.
fn Trail.rub_out_plain_steps(edit self, edit line: Line, pointer: Point) {
  while not twirl.ends_at(line, line.steps()) {
    if not is_going_back(line, line.steps(), pointer, slack) { break }
    @rub_out_after(edit line, line.steps() - 1)
  }
}

// A pointer that has left the tip, but is still on the way back, has skipped the loops in between.
// The line is rubbed out as far as the pointer, or only as far as a twirl that it's still on.
fn Trail.rub_out_skipped_twirls(edit self, edit line: Line, pointer: Point) {
  if line.tip().is_within(pointer, slack) { return }
  nearest = @way_back.min_by(step => line.points[step].distance_squared(pointer))
    else panic("the way back is empty")
  if line.points[nearest].is_within(pointer, slack) {
    @rub_out_after(edit line, max(nearest, @twirl_under(line, pointer) else 0))
  }
}

fn Trail.rub_out_after(edit self, edit line: Line, step: Size) {
  line.rub_out(line.steps() - step)
  @way_back.retain(earlier => earlier <= step)
  @passed.retain(earlier => earlier < step)
}

fn Trail.earliest(self) -> Size { @way_back[@way_back.size - 1] }

// Whether the pointer is within reach of this step, and nearer to the one before.
fn is_going_back(line: Line, step: Size, pointer: Point, reach: Int) -> Bool {
  if step == 0 or not line.points[step].is_within(pointer, reach) { return false }
  line.points[step - 1].distance_squared(pointer) < line.points[step].distance_squared(pointer)
}

// The end of the last twirl, if that's at the tip or within a shortcut of it.
fn twirl_by_tip(line: Line) -> Size? {
  for end in reverse max(line.steps() - shortcut_steps, 0)..=line.steps() {
    if twirl.ends_at(line, end) { return end }
  }

  none
}

// The end of the latest twirl that the pointer is on. Only those count that it has come back to, or
// to within a shortcut of.
fn Trail.twirl_under(self, line: Line, pointer: Point) -> Size? {
  for end in reverse a_shortcut_before(line, @earliest())..=line.steps() {
    if twirl.ends_at(line, end) and is_on_twirl(line, end, pointer) { return end }
  }

  none
}

// The loops on the way don't count toward a shortcut's length.
fn a_shortcut_before(line: Line, step: Size) -> Size {
  var earlier = step
  for _ in 0..shortcut_steps { earlier = twirl.step_before_any(line, max(earlier - 1, 0)) }

  earlier
}

fn is_on_twirl(line: Line, end: Size, pointer: Point) -> Bool {
  line.points[end].is_within(pointer, twirl_slack)
    or line.points[end - half_bar..end].any(point => point.is_within(pointer, slack))
}
