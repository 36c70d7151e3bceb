// How the floor sits in the picture, which has a wall above it and a border round it.
import ../rules/grid { Point }

pub const border = 0.5
pub const wall_height = 2.5
pub const width = F64(grid.columns) + 2.0 * border
pub const height = wall_height + F64(grid.rows) + border

// The place that's under a pixel, in a picture that's `shown_width` pixels wide. A drag can leave
// the picture, and then counts as being at the floor's edge.
pub fn point_under(x: F64, y: F64, shown_width: F64) -> Point {
  scale = width / shown_width
  tile = F64(grid.tile_size)
  Point {
    x: ((x * scale - border) * tile).round().to_int_clamped(0, grid.width),
    y: ((y * scale - wall_height) * tile).round().to_int_clamped(0, grid.height),
  }
}
