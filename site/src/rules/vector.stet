// Places and moves that aren't rounded, for working out curves.
import vectors { Vec2, vec2 }
import ./grid { Point }

// Like a Point, this is in thousandths of a tile.
pub type Vector = Vec2<F64>

pub fn vector_of(point: Point) -> Vector { vec2(F64(point.x), F64(point.y)) }

pub fn nearest_point(place: Vector) -> Point { Point { x: whole(place.x), y: whole(place.y) } }

pub fn whole(number: F64) -> Int { number.round().to_int() else panic("a curve isn't finite") }
