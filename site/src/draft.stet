// The line that the player is drawing.
import extra/undo
import ./rules/couple
import ./rules/floor
import ./rules/grid { Point }
import ./rules/line { Line }
import ./rules/rooms
import ./rules/steering
import ./sketchbook
import ./sound

// How far one press of a key or a button moves the tip.
const steps_per_press = 4

// A drag that's under way. `before` is the line that Undo will bring back.
data Stroke { pointer_id: Int, pointer: Point, before: Line }

pub var path = sketchbook.line_in(rooms.all[0])
var stroke: Stroke? = none
var history = undo.History<Line>.new(max_steps: 200)

pub live can_undo = @history.can_undo()
pub live can_redo = @history.can_redo()

// What the floor will look like once the line has been danced. With no line, there's no dance.
pub live forecast = if @path.steps() == 0 { @path.plan.tiles } else { floor.at_end(@path) }

live beats_drawn = @path.steps() / couple.steps_per_beat

task hum {
  restart on @beats_drawn

  if @beats_drawn > 0 { sound.hum_beat(@beats_drawn - 1) }
}

pub fn begin(line: Line) {
  @stroke = none
  @history.clear()
  @path = line
}

// A second finger is ignored until the first has lifted.
pub fn press(pointer_id: Int, pointer: Point) {
  lift(pointer_id)
  if @stroke is not none { return }
  @stroke = Stroke { pointer_id, pointer, before: @path }
  steering.press(edit @path, pointer)
}

pub fn drag(pointer_id: Int, pointer: Point) {
  if edit @stroke is some(held) and held.pointer_id == pointer_id {
    steering.drag(edit @path, held.pointer, pointer)
    held.pointer = pointer
  }
}

pub fn lift(pointer_id: Int) {
  if @stroke?.pointer_id == pointer_id { let_go() }
}

pub fn let_go() {
  ended = @stroke.take() else return
  if ended.before != @path { @history.record(ended.before) }
}

// Draws a little way in this direction.
pub fn nudge(across: Int, down: Int) {
  tip = @path.tip()
  target = Point { x: tip.x + across * grid.width, y: tip.y + down * grid.width }
  change(line => {
    for _ in 0..steps_per_press { _ = steering.step_toward(edit line, target) }
  })
}

pub fn rub_out() { change(line => line.rub_out(steps_per_press)) }
pub fn clear() { change(line => line.rub_out(line.steps())) }

fn change(make_change: fn(edit Line)) {
  let_go()
  @history.change(edit @path, make_change)
}

pub fn undo_change() {
  let_go()
  @history.undo(edit @path)
}

pub fn redo_change() {
  let_go()
  @history.redo(edit @path)
}
