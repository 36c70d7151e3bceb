// Places on the floor. They're whole thousandths of a tile from its far left corner, so that a
// dance comes out the same on every device.
import ./lengths { is_shorter }

pub const tile_size = 1000
pub const columns = 17
pub const rows = 11
pub const tile_count = columns * rows
pub const width = columns * tile_size
pub const height = rows * tile_size

pub data Point { x: Int, y: Int }

pub fn Point.is_on_floor(self) -> Bool { 0 <= @x <= width and 0 <= @y <= height }

pub fn Point.nearest_on_floor(self) -> Point {
  Point { x: @x.clamp(0, width), y: @y.clamp(0, height) }
}

pub fn Point.distance_squared(self, other: Point) -> Int {
  (@x - other.x) * (@x - other.x) + (@y - other.y) * (@y - other.y)
}

pub fn Point.is_within(self, other: Point, distance: Int) -> Bool {
  @distance_squared(other) <= distance * distance
}

// Tiles are numbered in reading order.
pub fn center_of(tile: Int) -> Point {
  Point {
    x: tile % columns * tile_size + tile_size / 2,
    y: tile / columns * tile_size + tile_size / 2,
  }
}

// Whether any part of the tile is nearer to this point than `radius`.
pub fn Point.reaches(self, tile: Int, radius: Int) -> Bool {
  spec left = tile % columns * tile_size
  spec top = tile / columns * tile_size
  claim if radius > 0 {
    result == any x in left..=left + tile_size {
      any y in top..=top + tile_size { is_shorter(@x - x, @y - y, radius) }
    }
  }

  center = center_of(tile)
  across = max((@x - center.x).abs() - tile_size / 2, 0)
  down = max((@y - center.y).abs() - tile_size / 2, 0)

  // No part of the tile is nearer than this one.
  spec near_x = @x.clamp(left, left + tile_size)
  spec near_y = @y.clamp(top, top + tile_size)
  prove is_shorter(@x - near_x, @y - near_y, radius) == is_shorter(across, down, radius)
  prove every x in left..=left + tile_size { across * across <= (@x - x) * (@x - x) }
  prove every y in top..=top + tile_size { down * down <= (@y - y) * (@y - y) }

  across < radius and down < radius and across * across + down * down < radius * radius
}
