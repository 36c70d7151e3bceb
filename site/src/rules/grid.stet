// Places on the floor. They're whole thousandths of a tile from its far left corner, so that a
// dance comes out the same on every device.

pub const tile_size = 1000
pub const columns = 17
pub const rows = 11
pub const tile_count = columns * rows
pub const width = columns * tile_size
pub const height = rows * tile_size

pub data Point { x: Int, y: Int }

pub fn Point.is_on_floor(self) -> Bool { 0 <= @x <= width and 0 <= @y <= height }

pub fn Point.distance_squared(self, other: Point) -> Int {
  (@x - other.x) * (@x - other.x) + (@y - other.y) * (@y - other.y)
}

// Tiles are numbered in reading order.
pub fn center_of(tile: Int) -> Point {
  Point {
    x: tile % columns * tile_size + tile_size / 2,
    y: tile / columns * tile_size + tile_size / 2,
  }
}

// Whether any part of the tile is nearer to this point than `radius`.
pub fn Point.reaches(self, tile: Int, radius: Int) -> Bool {
  center = center_of(tile)
  across = max((@x - center.x).abs() - tile_size / 2, 0)
  down = max((@y - center.y).abs() - tile_size / 2, 0)
  across < radius and down < radius and across * across + down * down < radius * radius
}
