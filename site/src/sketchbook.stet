// The line that the player has drawn in each room, which the browser keeps between visits.
import storage
import ./rules/line { Line }
import ./rules/notation
import ./rules/rooms { Room }

// By the room's id, and spelled as in a link.
live saved = storage.slot("lines", Map<Text, Text>())

// What has been drawn in this tab, so that another tab can't take it away.
var drawn_here = Map<Text, Line>()

// A saved line that the room doesn't allow counts as none.
pub fn line_in(room: Room) -> Line {
  if @drawn_here.get(room.id) is some(line) { return line }
  text = @saved.value.get(room.id) else return Line(room.plan)
  notation.parse(room.plan, text) else Line(room.plan)
}

pub fn keep(room: Room, line: Line) {
  require line.plan == room.plan

  if line == line_in(room) { return }
  @drawn_here[room.id] = line
  text = notation.write(line)
  @saved.change(it => it[room.id] = copy text)
}
