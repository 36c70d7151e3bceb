// Paints the line, the two tracks that loop around it, and what they're going to do.
import browser
import ../rules/couple
import ../rules/grid
import ../rules/line { Line }
import ../rules/tile { Partner, Tile }
import ./shapes { Pen, at, disc, in_tiles, polyline, ring, sparkle, stroke }

const chalk = "#fff6e6"

table color_of(partner: Partner) -> Str {
  :broom => "#ffb347"
  :mop   => "#6fe0f5"
}

// Each track has a faint band, which is just as wide as what its partner touches.
pub fn paint_tracks(pen: Pen, line: Line, from: Size, to: Size, opacity: F64) {
  for partner in Partner.all {
    pen.begin_path()
    for step in from..=to {
      (x, y) = in_tiles(line.couple_at(step).place_of(partner))
      pen.line_to(x, y)
    }

    pen.global_alpha = 0.17 * opacity
    stroke(pen, color_of(partner), F64(2 * couple.head_radius) / F64(grid.tile_size))
    pen.global_alpha = opacity
    stroke(pen, color_of(partner), 0.045)
  }

  pen.global_alpha = 1
}

// The line from this step on, with a dot for each beat and a larger one for each bar.
pub fn paint_line(pen: Pen, line: Line, from: Size) {
  polyline(pen, chalk, 0.04, line.points[from..].map(in_tiles))
  for step in from.round_up(couple.steps_per_beat)..line.points.size by couple.steps_per_beat {
    (x, y) = in_tiles(line.points[step])
    disc(pen, chalk, x, y, if step % couple.steps_per_bar == 0 { 0.11 } else { 0.055 })
  }
}

// A ring around the tip, which shows where to take hold.
pub fn paint_handle(pen: Pen, line: Line, seconds: F64) {
  ripple = seconds / 1.5 - (seconds / 1.5).floor()
  at(pen, in_tiles(line.tip()), () => {
    disc(pen, "rgb(255 246 230 / 0.16)", 0.0, 0.0, 0.4)
    ring(pen, if line.steps_left() > 0 { chalk } else { "#ff6b81" }, 0.04, 0.4)
    if line.steps() == 0 {
      ring(pen, "rgb(255 246 230 / {1.0 - ripple})", 0.03, 0.4 + 0.4 * ripple)
    }
  })
}

// Marks each dusty tile with what will become of it. The marks differ in shape as well as color.
pub fn paint_forecast(pen: Pen, before: [Tile], forecast: [Tile]) {
  for index, tile in forecast {
    if before[index] == :dusty and tile != :dusty {
      at(pen, in_tiles(grid.center_of(index)), () => paint_mark(pen, tile))
    }
  }
}

fn paint_mark(pen: Pen, tile: Tile) {
  disc(pen, "#171a33", 0.0, 0.0, 0.31)
  match tile {
    :shining => {
      disc(pen, "#f0b83f", 0.0, 0.0, 0.28)
      sparkle(pen, "#ffffff", 0.0, 0.0, 0.24)
    }
    :swept => {
      disc(pen, "#3f8d8b", 0.0, 0.0, 0.28)
      polyline(pen, "#ffffff", 0.06, [(-0.12, 0.01), (-0.03, 0.1), (0.12, -0.09)])
    }
    else => {
      disc(pen, "#8a3a22", 0.0, 0.0, 0.28)
      for side in [-0.1, 0.1] { polyline(pen, "#ffffff", 0.06, [(side, -0.1), (-side, 0.1)]) }
    }
  }
}
