// Paints the line, the two tracks that loop around it, and what they're going to do.
import browser
import ../rules/couple
import ../rules/grid
import ../rules/line { Line }
import ../rules/tile { Partner, Tile }
import ./shapes { Pen, at, disc, in_tiles, polyline, ring, sparkle, stroke }

const chalk = "#fff6e6"

// A dark edge lets a light line show on pale dust.
const shade = "rgb(23 26 51 / 0.55)"

table color_of(partner: Partner) -> Str {
  :broom => "#ffb347"
  :mop   => "#6fe0f5"
}

// The whole of both tracks, as far as this step.
pub fn paint_tracks(pen: Pen, line: Line, step: Size) {
  for partner in Partner.all {
    trace_track(pen, line, partner, 0, step)
    stroke_faintly(pen, color_of(partner), 0.035, 0.5)
  }
}

// Only the latest bar is bold, so that a long dance doesn't become a tangle. Its band is just as
// wide as what the partner touches.
pub fn paint_latest_bar(pen: Pen, line: Line, step: Size) {
  for partner in Partner.all {
    trace_track(pen, line, partner, max(step - couple.steps_per_bar, 0), step)
    stroke_faintly(pen, color_of(partner), F64(2 * couple.head_radius) / F64(grid.tile_size), 0.2)
    stroke(pen, shade, 0.1)
    stroke(pen, color_of(partner), 0.05)
  }
}

fn trace_track(pen: Pen, line: Line, partner: Partner, from: Size, to: Size) {
  pen.begin_path()
  for step in from..=to {
    (x, y) = in_tiles(line.couple_at(step).place_of(partner))
    pen.line_to(x, y)
  }
}

fn stroke_faintly(pen: Pen, color: Str, width: F64, opacity: F64) {
  pen.global_alpha = opacity
  stroke(pen, color, width)
  pen.global_alpha = 1
}

// The line from this step on, with a dot for each beat and a larger one for each bar.
pub fn paint_line(pen: Pen, line: Line, from: Size) {
  polyline(pen, shade, 0.1, line.points[from..].map(in_tiles))
  stroke(pen, chalk, 0.045)
  paint_dots(pen, line.points, from, chalk)
}

pub fn paint_dots(pen: Pen, points: [grid.Point], from: Size, color: Str, scale: F64 = 1.0) {
  for step in (from + 1).round_up(couple.steps_per_beat)..points.size by couple.steps_per_beat {
    (x, y) = in_tiles(points[step])
    disc(pen, color, x, y, scale * if step % couple.steps_per_bar == 0 { 0.11 } else { 0.055 })
  }
}

// A ring around the tip, which shows where to take hold.
pub fn paint_handle(pen: Pen, line: Line, seconds: F64) {
  ripple = seconds / 1.5 - (seconds / 1.5).floor()
  at(pen, in_tiles(line.tip()), () => {
    disc(pen, "rgb(255 246 230 / 0.16)", 0.0, 0.0, 0.4)
    ring(pen, if line.steps_left() > 0 { chalk } else { "#ff6b81" }, 0.04, 0.4)
    if line.steps() == 0 {
      ring(pen, "rgb(255 246 230 / {1.0 - ripple})", 0.03, 0.4 + 0.4 * ripple)
    }
  })
}

// Marks each dusty tile with what will become of it. The marks differ in shape as well as color.
pub fn paint_forecast(pen: Pen, before: [Tile], forecast: [Tile]) {
  for index, tile in forecast {
    if before[index] == :dusty and tile != :dusty {
      at(pen, in_tiles(grid.center_of(index)), () => paint_mark(pen, tile))
    }
  }
}

fn paint_mark(pen: Pen, tile: Tile) {
  disc(pen, "#171a33", 0.0, 0.0, 0.31)
  match tile {
    :shining => {
      disc(pen, "#f0b83f", 0.0, 0.0, 0.28)
      sparkle(pen, "#ffffff", 0.0, 0.0, 0.24)
    }
    :swept => {
      disc(pen, "#3f8d8b", 0.0, 0.0, 0.28)
      polyline(pen, "#ffffff", 0.06, [(-0.12, 0.01), (-0.03, 0.1), (0.12, -0.09)])
    }
    else => {
      disc(pen, "#8a3a22", 0.0, 0.0, 0.28)
      for side in [-0.1, 0.1] { polyline(pen, "#ffffff", 0.06, [(side, -0.1), (-side, 0.1)]) }
    }
  }
}
