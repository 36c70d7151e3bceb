// Writes a line as text that fits in a link. Each step is two bytes, for across and down.
import codec
import ./grid { Point }
import ./line { Line }
import ./plan { Plan }

// The byte for no movement.
const zero = 128

spec fn spells(bytes: [u8], points: [Point]) -> Bool {
  bytes.size == 2 * (points.size - 1) and every i in 1..points.size {
    points[i].x == points[i - 1].x + bytes[2 * i - 2] - zero
      and points[i].y == points[i - 1].y + bytes[2 * i - 1] - zero
  }
}

pub fn write(line: Line) -> Text {
  claim never panics
  claim codec.from_base64(result) is some(written) and spells(written, line.points)

  var bytes = List<u8>()
  for i in 1..line.points.size {
    invariant spells(bytes, line.points[..i])

    bytes.push(u8(zero + line.points[i].x - line.points[i - 1].x))
    bytes.push(u8(zero + line.points[i].y - line.points[i - 1].y))
  }

  codec.base64_url(bytes)
}

// Returns none unless the text is a dance that this room allows.
pub fn parse(plan: Plan, text: Str) -> Line? {
  claim never panics
  claim if result is some(parsed) { parsed.plan == plan and parsed.points.size > 1 }

  // The bytes of any dance that the room allows give just that dance.
  claim every original: Line {
    if original.plan == plan
        and original.points.size > 1
        and codec.from_base64(text) is some(written)
        and spells(written, original.points) {
      result == original
    }
  }

  bytes = try codec.from_base64(text)
  if bytes.is_empty() or bytes.size % 2 == 1 { return none }
  var line = Line(plan)
  for i in 0..bytes.size by 2 {
    invariant line.plan == plan and i == 2 * (line.points.size - 1)
    invariant every original: Line {
      if original.plan == plan and spells(bytes, original.points) {
        line.points == original.points[..line.points.size]
      }
    }

    tip = line.tip()
    next = Point { x: tip.x + Int(bytes[i]) - zero, y: tip.y + Int(bytes[i + 1]) - zero }
    if not line.step_to(next) { return none }
  }

  line
}

pub proof fn a_line_reads_back(line: Line) {
  require line.points.size > 1
  claim parse(line.plan, write(line)) == line
}
