// Writes a line as text that fits in a link. Each step is two bytes, for across and down.
import codec
import ./grid { Point }
import ./line { Line }
import ./plan { Plan }

// The byte for no movement.
const zero = 128

pub fn write(line: Line) -> Text {
  var bytes = List<u8>()
  for i in 1..line.points.size {
    bytes.push(u8(zero + line.points[i].x - line.points[i - 1].x))
    bytes.push(u8(zero + line.points[i].y - line.points[i - 1].y))
  }

  codec.base64_url(bytes)
}

// Returns none unless the text is a dance that this room allows.
pub fn parse(plan: Plan, text: Str) -> Line? {
  bytes = try codec.from_base64(text)
  if bytes.is_empty() or bytes.size % 2 == 1 { return none }
  var line = Line(plan)
  for i in 0..bytes.size by 2 {
    tip = line.tip()
    next = Point { x: tip.x + Int(bytes[i]) - zero, y: tip.y + Int(bytes[i + 1]) - zero }
    if not line.step_to(next) { return none }
  }

  line
}
