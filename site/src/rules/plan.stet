// A room as the guests left it.
import ./couple
import ./grid { Point }
import ./tile { Tile }

pub const table_radius = 800

// How much space the couple need around their hands.
pub const clearance = couple.arm_length + couple.head_radius + 1

// `start` is where the couple wait, and `bars` is how long the music lasts.
pub data Plan { tiles: List<Tile>, start: Point, tables: List<Point>, bars: u8 }
  where tiles.size == grid.tile_count
    and tables.all(center => center.is_on_floor())
    and has_space(tables, start)

// Reads a sketch that has a mark for each tile: `#` for dust, `S` for the start, `T` for a table,
// and `.` for nothing. `$` is a start that's dusty too.
pub fn Plan.new(sketch: Str, bars: u8) -> Plan {
  marks = sketch.bytes.filter(mark => not mark.is_space())
  start = marks.find_where(mark => mark is 'S' | '$') else panic("the sketch has no start")
  var tables = List<Point>()
  for index, mark in marks {
    if mark == 'T' { tables.push(grid.center_of(index)) }
  }

  tiles = marks.map(mark => if mark is '#' | '$' { Tile.dusty } else { Tile.bare })
  Plan { tiles, start: grid.center_of(start), tables, bars }
}

pub fn Plan.max_steps(self) -> Int { Int(@bars) * couple.steps_per_bar }

// Whether the couple can turn with their hands here, and hit neither a wall nor a table.
pub fn Plan.has_space_at(self, hands: Point) -> Bool { has_space(@tables, hands) }

fn has_space(tables: [Point], hands: Point) -> Bool {
  require tables.all(center => center.is_on_floor())
  claim never panics

  apart = table_radius + clearance
  clearance <= hands.x <= grid.width - clearance
    and clearance <= hands.y <= grid.height - clearance
    and tables.all(center => center.distance_squared(hands) >= apart * apart)
}
