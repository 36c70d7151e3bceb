// Paints the ballroom around the floor.
import browser
import math { pi }
import ../rules/grid
import ./frame { border, wall_height }
import ./shapes { Pen, at, box, curve, disc, oval, polygon, polyline, scatter, sparkle, stroke }
import ./tiles

const windows = [2.5, 6.5, 10.5, 14.5]
const sconces = [0.5, 4.5, 8.5, 12.5, 16.5]
const brass = "#c79a4b"
const flags: List<Text> = ["#d9667f", "#ecc05c", "#5fb3bd", "#efe3cf"]

pub fn paint(pen: Pen) {
  paint_border(pen)
  paint_wall(pen)
  for i, x in windows { at(pen, (x, -0.55), () => paint_window(pen, i)) }
  for x in sconces { at(pen, (x, -1.1), () => paint_sconce(pen)) }
  for x in sconces { at(pen, (x, -2.42), () => paint_bunting(pen)) }
}

fn paint_border(pen: Pen) {
  (width, height) = (F64(grid.columns), F64(grid.rows))
  box(pen, "#2a1c2e", -border, -0.1, frame.width, height + 1.0)
  box(pen, "#8a6a3a", -0.16, 0.0, width + 0.32, height + 0.16)
  box(pen, tiles.grout, -0.12, 0.0, width + 0.24, height + 0.12)
}

fn paint_wall(pen: Pen) {
  box(pen, "#3b2647", -border, -wall_height, frame.width, wall_height)
  for i in 0..36 {
    box(pen, "#412a4e", F64(i) * 0.5 - 0.375, -wall_height, 0.25, wall_height)
  }

  box(pen, "#2c1c36", -border, -0.5, frame.width, 0.5)
  for i in 0..18 {
    box(pen, "#372444", F64(i) - 0.4, -0.38, 0.8, 0.24, radius: 0.03)
  }

  box(pen, "#8a6a3a", -border, -0.53, frame.width, 0.04)
  box(pen, "#8a6a3a", -border, -0.05, frame.width, 0.04)
}

// The origin is the middle of the sill.
fn paint_window(pen: Pen, number: Int) {
  sky = pen.create_linear_gradient(0, -1.7, 0, 0)
  sky.add_color_stop(0, "#141d4a")
  sky.add_color_stop(1, "#4668a8")
  pen.begin_path()
  pen.arc(0, -1.05, 0.65, pi, 0)
  pen.line_to(0.65, 0)
  pen.line_to(-0.65, 0)
  pen.close_path()
  pen.fill_style = sky
  pen.fill()
  stroke(pen, brass, 0.06)

  for i in 0..8 {
    sparkle(pen, "#dfe8ff", 0.45 * scatter(number, i), 0.55 * scatter(number, i + 9) - 0.85, 0.045)
  }

  if number == 2 { disc(pen, "#f7f1d5", 0.24, -1.27, 0.17) }
  polyline(pen, brass, 0.03, [(0.0, -1.7), (0.0, 0.0)])
  for y in [-1.02, -0.51] { polyline(pen, brass, 0.03, [(-0.65, y), (0.65, y)]) }
  for side in [-1.0, 1.0] { paint_curtain(pen, side) }
}

fn paint_curtain(pen: Pen, side: F64) {
  pen.begin_path()
  pen.move_to(side * 0.25, -1.95)
  pen.quadratic_curve_to(side * 0.45, -0.95, side * 0.84, -0.55)
  pen.quadratic_curve_to(side * 0.66, -0.1, side * 0.68, 0.42)
  pen.line_to(side * 1.05, 0.42)
  pen.line_to(side * 1.05, -1.95)
  pen.fill_style = "#8c2f4b"
  pen.fill()
  for x in [0.55, 0.8] {
    curve(pen, "#6f223c", 0.05, (side * x, -1.95), (side * (x + 0.05), -1.0), (side * 0.94, -0.55))
  }

  curve(pen, "#6f223c", 0.05, (side * 0.94, -0.55), (side * 0.84, 0.0), (side * 0.86, 0.39))
  polyline(pen, brass, 0.06, [(side * 0.83, -0.54), (side * 1.04, -0.6)])
}

fn paint_sconce(pen: Pen) {
  glow = pen.create_radial_gradient(0, -0.25, 0, 0, -0.25, 1.0)
  glow.add_color_stop(0, "rgb(255 196 110 / 0.45)")
  glow.add_color_stop(1, "rgb(255 196 110 / 0)")
  pen.fill_style = glow
  pen.fill_rect(-1.0, -1.25, 2.0, 2.0)
  curve(pen, brass, 0.05, (-0.25, 0.05), (0.0, 0.45), (0.25, 0.05))
  polyline(pen, brass, 0.05, [(0.0, 0.05), (0.0, 0.38)])
  for x in [-0.25, 0.0, 0.25] {
    box(pen, "#f3e7cd", x - 0.035, -0.18, 0.07, 0.24)
    oval(pen, "#ffd772", x, -0.28, 0.04, 0.08)
  }
}

fn paint_bunting(pen: Pen) {
  curve(pen, "#c9b48f", 0.02, (-2.0, 0.0), (0.0, 0.7), (2.0, 0.0))
  for i in 0..9 {
    x = F64(i - 4) * 0.42
    at(pen, (x, 0.35 * (1.0 - x * x / 4.0)), () => {
      pen.rotate(-0.175 * x)
      polygon(pen, flags[i % flags.size], [(-0.12, 0.0), (0.12, 0.0), (0.0, 0.26)])
    })
  }
}

// This lies over the tiles, so it's painted after them.
pub fn paint_moonlight(pen: Pen) {
  light = pen.create_linear_gradient(0, 0, 0, 5.0)
  light.add_color_stop(0, "rgb(170 200 255 / 0.15)")
  light.add_color_stop(1, "rgb(170 200 255 / 0)")
  for x in windows {
    at(pen, (x, 0.0), () => {
      pen.transform(1, 0, -0.35, 1, 0, 0)
      pen.fill_style = light
      pen.fill_rect(-0.68, 0, 0.64, 5.0)
      pen.fill_rect(0.04, 0, 0.64, 5.0)
    })
  }
}
