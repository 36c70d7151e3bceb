// The line that the player is drawing.
import extra/undo
import ./rules/bend { Obstacle }
import ./rules/couple
import ./rules/floor
import ./rules/grid { Point }
import ./rules/hold
import ./rules/line { Line }
import ./rules/rooms
import ./rules/steering { Drag }
import ./rules/twirl
import ./sketchbook
import ./sound

// How far one press of a key or a button moves the tip.
const steps_per_press = 4

// How far one press of an arrow pulls a dot that's held.
const pull_per_press = grid.tile_size / 10

// A press on the line is a click until it has moved this far.
const click_range = grid.tile_size / 5

// What the player is in the middle of. A pointer that takes hold of the line begins as a `click`,
// which bends it but may yet be put back, and becomes a `pointer_bend` once it has left its range.
type Gesture =
  | idle
  | stroke(Press, Stroke)
  | click(Press, Grip)
  | pointer_bend(Press, Grip)
  | key_bend(Grip)

// Which pointer went down, and where.
data Press { pointer_id: Int, place: Point }

// A drag that draws or rubs out. `before` is the line that Undo will bring back.
data Stroke { drag: Drag, before: Line }

// The held point is at `step` of the line `before`, and at `step_now` of the line on the floor.
pub data Grip {
  before: Line,
  step: Size,
  step_now: Size,
  pull: Point = Point { x: 0, y: 0 },
  stopped_by: Obstacle? = none,
}

pub var path = sketchbook.line_in(rooms.all[0])
var gesture = Gesture.idle
var history = undo.History<Line>.new(max_steps: 200)

pub live is_idle = @gesture is :idle
pub live is_held_by_pointer = @gesture is :click(_, _) | :pointer_bend(_, _)
pub live is_held_by_keys = @gesture is :key_bend(_)

pub live grip: Grip? = match @gesture {
  :click(_, held) | :pointer_bend(_, held) | :key_bend(held) => held
  :idle | :stroke(_, _) => none
}

live pointer_down: Int? = match @gesture {
  :stroke(pressed, _) | :click(pressed, _) | :pointer_bend(pressed, _) => pressed.pointer_id
  :idle | :key_bend(_) => none
}

// Undo and Redo begin by keeping a bend that's under way, which makes it the latest step.
live is_bent = @grip is some(held) and held.before != @path
pub live can_undo = @history.can_undo() or @is_bent
pub live can_redo = @history.can_redo() and not @is_bent

pub live can_twirl = twirl.has_music_for_one(@path)

// What the floor will look like once the line has been danced. With no line, there's no dance.
pub live forecast = if @path.steps() == 0 { @path.plan.tiles } else { floor.at_end(@path) }

live beats_drawn = @path.steps() / couple.steps_per_beat

task hum {
  restart on @beats_drawn

  if @beats_drawn > 0 { sound.hum_beat(@beats_drawn - 1) }
}

pub fn begin(line: Line) {
  @gesture = :idle
  @history.clear()
  @path = line
}

// Ends any gesture, and keeps what it did as one step of Undo. The wobble of a click is no bend.
pub fn end_gesture() {
  match @gesture {
    :idle => return
    :stroke(_, stroke) => record_change_from(stroke.before)
    :click(_, held) => @path = held.before
    :pointer_bend(_, held) | :key_bend(held) => record_change_from(held.before)
  }

  @gesture = :idle
}

fn record_change_from(before: Line) {
  if before != @path { @history.record(before) }
}

// Ends a bend by putting the old line back. A stroke goes on.
pub fn put_bend_back() {
  held = @grip else return
  @path = held.before
  @gesture = :idle
}

// A press takes over from the keys, or from its own pointer if that one's release was lost. A
// second finger is ignored until the first has lifted.
pub fn press(pointer_id: Int, place: Point) {
  if @pointer_down is some(other) and other != pointer_id { return }
  end_gesture()
  pressed = Press { pointer_id, place }
  if hold.under(@path, place) is some(step) {
    @gesture = :click(pressed, grip_at(step))
  } else {
    @gesture = :stroke(pressed, Stroke { drag: Drag(place), before: @path })
    steering.press(edit @path, place)
  }
}

// A stroke follows each of the places that the pointer has passed, and a bend only the last.
pub fn move(pointer_id: Int, places: [Point]) {
  if @pointer_down != pointer_id { return }
  if @gesture is :click(pressed, held) and places.any(place => not pressed.is_click_at(place)) {
    @gesture = :pointer_bend(pressed, held)
  }

  match edit @gesture {
    :stroke(_, stroke) => for place in places { stroke.drag.move_to(edit @path, place) }
    :click(pressed, held) | :pointer_bend(pressed, held) =>
      @path = held.pull_by(pressed.offset_to(places[places.size - 1]))
    :idle | :key_bend(_) => {}
  }
}

// A touch that the browser has interrupted ends as if it had lifted, but is never a click.
pub fn release(pointer_id: Int, is_interrupted: Bool = false) {
  if @pointer_down != pointer_id { return }
  if @gesture is :click(pressed, _) and not is_interrupted {
    change(line => steering.press(edit line, pressed.place))
  } else {
    end_gesture()
  }
}

fn Press.is_click_at(self, place: Point) -> Bool {
  place.distance_squared(@place) < click_range * click_range
}

fn Press.offset_to(self, place: Point) -> Point {
  Point { x: place.x - @place.x, y: place.y - @place.y }
}

fn grip_at(step: Size) -> Grip { Grip { before: @path, step, step_now: step } }

// Returns the old line with this pull, which takes the place of any earlier one.
fn Grip.pull_by(edit self, pull: Point) -> Line {
  bent = bend.pull(@before, @step, pull)
  @pull = pull
  @step_now = bent.held
  @stopped_by = bent.stopped_by
  bent.line
}

// The keys' hold moves on from here, which is the tip until they have one.
live keys_step = if @gesture is :key_bend(held) { held.step_now } else { @path.steps() }

pub fn hold_previous_dot() {
  if @pointer_down is not none { end_gesture() }
  if hold.dot_before(@keys_step) is some(dot) { hold_dot(dot) }
}

pub fn hold_next_dot() {
  if hold.dot_after(@path, @keys_step) is some(dot) { hold_dot(dot) } else { end_gesture() }
}

fn hold_dot(step: Size) {
  end_gesture()
  @gesture = :key_bend(grip_at(step))
}

// Pulls the dot that's held, or else draws, a little way in this direction.
pub fn nudge(across: Int, down: Int) {
  if edit @gesture is :key_bend(held) {
    (x, y) = (held.pull.x + across * pull_per_press, held.pull.y + down * pull_per_press)
    @path = held.pull_by(Point { x, y })
    return
  }

  tip = @path.tip()
  target = Point { x: tip.x + across * grid.width, y: tip.y + down * grid.width }
  change(line => {
    for _ in 0..steps_per_press { _ = steering.step_toward(edit line, target) }
  })
}

pub fn add_twirl() { change(line => twirl.add(edit line)) }
pub fn rub_out() { change(line => line.rub_out(steps_per_press)) }
pub fn clear() { change(line => line.rub_out(line.steps())) }

fn change(make_change: fn(edit Line)) {
  end_gesture()
  @history.change(edit @path, make_change)
}

pub fn undo_change() {
  end_gesture()
  @history.undo(edit @path)
}

pub fn redo_change() {
  end_gesture()
  @history.redo(edit @path)
}
