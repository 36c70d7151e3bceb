// The line that the player is drawing.
import ./rules/floor
import ./rules/grid { Point }
import ./rules/line { Line }
import ./rules/rooms
import ./rules/steering

// A drag that's under way.
data Stroke { pointer_id: Int, pointer: Point }

pub var path = Line(rooms.all[0].plan)
var stroke: Stroke? = none

// What the floor will look like once the line has been danced.
pub live forecast = floor.at_end(@path)

// A second finger is ignored until the first has lifted.
pub fn press(pointer_id: Int, pointer: Point) {
  lift(pointer_id)
  if @stroke is not none { return }
  @stroke = Stroke { pointer_id, pointer }
  steering.press(edit @path, pointer)
}

pub fn drag(pointer_id: Int, pointer: Point) {
  if edit @stroke is some(held) and held.pointer_id == pointer_id {
    steering.drag(edit @path, held.pointer, pointer)
    held.pointer = pointer
  }
}

pub fn lift(pointer_id: Int) {
  if @stroke?.pointer_id == pointer_id { let_go() }
}

pub fn let_go() { @stroke = none }
