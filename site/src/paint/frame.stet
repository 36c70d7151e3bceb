// How the floor sits in the picture, which has a wall above it and a border round it.
import ../rules/grid { Point }

pub const border = 0.5
pub const wall_height = 2.5
pub const width = F64(grid.columns) + 2.0 * border
pub const height = wall_height + F64(grid.rows) + border

// The place that's under a pixel, in a picture that's `shown_width` pixels wide. It may be off the
// floor, since a drag can go anywhere on the screen.
pub fn point_under(x: F64, y: F64, shown_width: F64) -> Point {
  scale = width / shown_width
  Point { x: in_thousandths(x * scale - border), y: in_thousandths(y * scale - wall_height) }
}

fn in_thousandths(tiles: F64) -> Int {
  (tiles * F64(grid.tile_size)).round().to_int() else panic("the picture has no width")
}
