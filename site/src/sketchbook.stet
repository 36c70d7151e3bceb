// The line that the player has drawn in each room, which the browser keeps between visits.
import json { Json }
import storage
import ./game
import ./rules/line { Line }
import ./rules/notation
import ./rules/rooms { Room }

// Each line is under its room's id, and is spelled as in a link.
data SavedLines { by_room: Map<Text, Text> = Map() }
SavedLines is Json

live saved = storage.slot("lines", SavedLines {})

// What has been drawn in this tab, so that another tab can't take it away.
var drawn_here = Map<Text, Line>()

// A saved line that the room doesn't allow counts as none.
pub fn line_in(room: Room) -> Line {
  if @drawn_here.get(room.id) is some(line) { return line }
  text = @saved.value.by_room.get(room.id) else return Line(room.plan)
  notation.parse(room.plan, text) else Line(room.plan)
}

pub fn keep(room: Room, line: Line) {
  require line.plan == room.plan

  // Watching a friend's dance doesn't lose the player's own line.
  proved require not game.is_guest_dance

  if line == line_in(room) { return }
  @drawn_here[room.id] = line
  text = notation.write(line)
  @saved.change(it => it.by_room[room.id] = copy text)
}
