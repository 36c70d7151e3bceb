// The line that the player is drawing.
import extra/undo
import ./rules/bend { Obstacle }
import ./rules/couple
import ./rules/floor
import ./rules/grid { Point }
import ./rules/hold
import ./rules/line { Line }
import ./rules/rooms
import ./rules/steering { Drag }
import ./rules/twirl
import ./sketchbook
import ./sound

// How far one press of a key or a button moves the tip.
const steps_per_press = 4

// How far one press of an arrow pulls a dot that's held.
const pull_per_press = grid.tile_size / 10

// A press on the line is a click until it has moved this far.
const click_range = grid.tile_size / 5

// A drag that's under way. `before` is the line that Undo will bring back.
data Stroke { pointer_id: Int, drag: Drag, before: Line }

// A bend that's under way. The held point is at `step` of the line `before`, and at `step_now` of
// the line on the floor. If there's no `press`, it's held by the keys.
pub data Grip {
  before: Line,
  step: Size,
  step_now: Size,
  press: Press? = none,
  pull: Point = Point { x: 0, y: 0 },
  stopped_by: Obstacle? = none,
}

pub data Press { pointer_id: Int, place: Point, is_click: Bool = true }

pub var path = sketchbook.line_in(rooms.all[0])
pub var grip: Grip? = none
var stroke: Stroke? = none
var history = undo.History<Line>.new(max_steps: 200)

pub live is_held = @stroke is not none or @grip is not none
live dot_held = if @grip?.press is none { @grip } else { none }

// Undo and Redo begin by keeping a bend that's under way, which makes it the latest step.
live is_bent = @grip is some(held) and held.before != @path
pub live can_undo = @history.can_undo() or @is_bent
pub live can_redo = @history.can_redo() and not @is_bent

pub live can_twirl = twirl.has_music_for_one(@path)

// What the floor will look like once the line has been danced. With no line, there's no dance.
pub live forecast = if @path.steps() == 0 { @path.plan.tiles } else { floor.at_end(@path) }

live beats_drawn = @path.steps() / couple.steps_per_beat

task hum {
  restart on @beats_drawn

  if @beats_drawn > 0 { sound.hum_beat(@beats_drawn - 1) }
}

pub fn begin(line: Line) {
  @stroke = none
  @grip = none
  @history.clear()
  @path = line
}

// A second finger is ignored until the first has lifted.
pub fn press(pointer_id: Int, pointer: Point) {
  interrupt(pointer_id)
  let_go_of_dot()
  if @is_held { return }
  if hold.under(@path, pointer) is some(step) {
    @grip = Grip {
      before: @path,
      step,
      step_now: step,
      press: Press { pointer_id, place: pointer },
    }
  } else {
    @stroke = Stroke { pointer_id, drag: Drag(pointer), before: @path }
    steering.press(edit @path, pointer)
  }
}

// A stroke follows each of the places that the pointer has passed, and a bend only the last.
pub fn drag(pointer_id: Int, places: [Point]) {
  if edit @stroke is some(held) and held.pointer_id == pointer_id {
    for pointer in places { held.drag.move_to(edit @path, pointer) }
  }

  edit gripped = @grip else return
  edit pressed = gripped.press else return
  if pressed.pointer_id != pointer_id { return }
  (from, to) = (pressed.place, places[places.size - 1])
  if places.any(place => place.distance_squared(from) >= click_range * click_range) {
    pressed.is_click = false
  }

  pull(Point { x: to.x - from.x, y: to.y - from.y })
}

fn pull(by: Point) {
  edit held = @grip else return
  bent = bend.pull(held.before, held.step, by)
  held.pull = by
  held.step_now = bent.held
  held.stopped_by = bent.stopped_by
  @path = bent.line
}

pub fn lift(pointer_id: Int) {
  if @grip?.press is some(pressed) and pressed.pointer_id == pointer_id and pressed.is_click {
    change(line => steering.press(edit line, pressed.place))
  }

  interrupt(pointer_id)
}

// Ends what this pointer is doing, and doesn't count that as a click.
pub fn interrupt(pointer_id: Int) {
  if @stroke?.pointer_id == pointer_id or @grip?.press?.pointer_id == pointer_id { let_go() }
}

pub fn let_go() {
  // The wobble of a click is no bend.
  if @grip?.press?.is_click == true { cancel_bend() }
  before = @stroke.take()?.before else @grip.take()?.before else return
  if before != @path { @history.record(before) }
}

pub fn cancel_bend() {
  if @grip.take() is some(held) { @path = held.before }
}

pub fn hold_previous_dot() {
  if @dot_held is none { let_go() }
  if hold.dot_before(@dot_held?.step_now else @path.steps()) is some(dot) { hold_dot(dot) }
}

pub fn hold_next_dot() {
  next = hold.dot_after(@path, @dot_held?.step_now else @path.steps())
  if next is some(dot) { hold_dot(dot) } else { let_go() }
}

fn hold_dot(step: Size) {
  let_go()
  @grip = Grip { before: @path, step, step_now: step }
}

// This leaves a pointer to go on with what it's doing.
pub fn let_go_of_dot() {
  if @dot_held is not none { let_go() }
}

// Pulls the dot that's held, or else draws, a little way in this direction.
pub fn nudge(across: Int, down: Int) {
  if @dot_held is some(held) {
    pull(Point { x: held.pull.x + across * pull_per_press, y: held.pull.y + down * pull_per_press })
    return
  }

  tip = @path.tip()
  target = Point { x: tip.x + across * grid.width, y: tip.y + down * grid.width }
  change(line => {
    for _ in 0..steps_per_press { _ = steering.step_toward(edit line, target) }
  })
}

pub fn add_twirl() { change(line => twirl.add(edit line)) }
pub fn rub_out() { change(line => line.rub_out(steps_per_press)) }
pub fn clear() { change(line => line.rub_out(line.steps())) }

fn change(make_change: fn(edit Line)) {
  let_go()
  @history.change(edit @path, make_change)
}

pub fn undo_change() {
  let_go()
  @history.undo(edit @path)
}

pub fn redo_change() {
  let_go()
  @history.redo(edit @path)
}
