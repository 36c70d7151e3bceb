// Simple shapes. All painting is measured in tiles, from the floor's far left corner.
import browser
import math { tau }
import ../rules/grid { Point }

pub type Pen = CanvasRenderingContext2D

pub fn in_tiles(point: Point) -> (F64, F64) {
  (F64(point.x) / F64(grid.tile_size), F64(point.y) / F64(grid.tile_size))
}

// Paints with the origin moved, and then puts the pen back as it was.
pub fn at(pen: Pen, origin: (F64, F64), paint: fn()) {
  pen.save()
  pen.translate(origin.0, origin.1)
  paint()
  pen.restore()
}

pub fn box(pen: Pen, color: Str, x: F64, y: F64, width: F64, height: F64, radius: F64 = 0.0) {
  pen.fill_style = color
  pen.begin_path()
  pen.round_rect(x, y, width, height, [radius])
  pen.fill()
}

pub fn oval(pen: Pen, color: Str, x: F64, y: F64, radius_x: F64, radius_y: F64) {
  pen.fill_style = color
  pen.begin_path()
  pen.ellipse(x, y, radius_x, radius_y, 0, 0, tau)
  pen.fill()
}

pub fn disc(pen: Pen, color: Str, x: F64, y: F64, radius: F64) {
  oval(pen, color, x, y, radius, radius)
}

pub fn ring(pen: Pen, color: Str, width: F64, radius: F64) {
  pen.begin_path()
  pen.arc(0, 0, radius, 0, tau)
  stroke(pen, color, width)
}

pub fn polygon(pen: Pen, color: Str, corners: [(F64, F64)]) {
  pen.begin_path()
  for (x, y) in corners { pen.line_to(x, y) }
  pen.fill_style = color
  pen.fill()
}

pub fn polyline(pen: Pen, color: Str, width: F64, corners: [(F64, F64)]) {
  pen.begin_path()
  for (x, y) in corners { pen.line_to(x, y) }
  stroke(pen, color, width)
}

pub fn curve(pen: Pen, color: Str, width: F64, from: (F64, F64), bend: (F64, F64), to: (F64, F64)) {
  pen.begin_path()
  pen.move_to(from.0, from.1)
  pen.quadratic_curve_to(bend.0, bend.1, to.0, to.1)
  stroke(pen, color, width)
}

// A star with four points and hollow sides.
pub fn sparkle(pen: Pen, color: Str, x: F64, y: F64, radius: F64) {
  waist = radius * 0.14
  pen.begin_path()
  pen.move_to(x, y - radius)
  pen.quadratic_curve_to(x + waist, y - waist, x + radius, y)
  pen.quadratic_curve_to(x + waist, y + waist, x, y + radius)
  pen.quadratic_curve_to(x - waist, y + waist, x - radius, y)
  pen.quadratic_curve_to(x - waist, y - waist, x, y - radius)
  pen.fill_style = color
  pen.fill()
}

pub fn stroke(pen: Pen, color: Str, width: F64) {
  pen.stroke_style = color
  pen.line_width = width
  pen.line_cap = :round
  pen.line_join = :round
  pen.stroke()
}

// A number from -1 to 1 that looks random, but is the same each time that a thing is painted.
pub fn scatter(seed: Int, index: Int) -> F64 {
  wave = (F64(seed) * 12.9898 + F64(index) * 78.233 + 1.0).sin() * 43758.5453
  2.0 * (wave - wave.floor()) - 1.0
}
