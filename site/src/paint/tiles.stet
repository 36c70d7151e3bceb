// Paints one tile.
import browser
import ../rules/grid
import ../rules/tile { Tile }
import ./shapes { Pen, at, box, curve, disc, in_tiles, oval, polygon, scatter, sparkle }

pub const grout = "#171a33"
const confetti: List<Text> = ["#e2708a", "#5fb8c9", "#e8b84e", "#9a7fd6"]

// A tile that counts toward the score is finished in gold.
pub fn paint(pen: Pen, index: Int, tile: Tile, counts: Bool) {
  is_dark = (index % grid.columns + index / grid.columns) % 2 == 1
  at(pen, in_tiles(grid.center_of(index)), () => {
    box(pen, grout, -0.5, -0.5, 1.0, 1.0)
    box(pen, ground(tile, counts), -0.475, -0.475, 0.95, 0.95, radius: 0.05)
    match tile {
      :bare => paint_vein(pen, index)
      :dusty => paint_dust(pen, index)
      :swept => paint_inlay(pen, if counts { "#8fc4b4" } else { "#3e5a8c" }, ground(tile, counts))
      :shining => paint_shine(pen, counts)
      :muddy => paint_mud(pen, index)
    }

    if is_dark and tile != :shining { box(pen, "rgb(23 26 51 / 0.17)", -0.49, -0.49, 0.98, 0.98) }
  })
}

table ground(tile: Tile, counts: Bool) -> Str {
  :bare    | _     => "#343a69"
  :dusty   | _     => "#a9a3ab"
  :swept   | true  => "#3f8d8b"
  :swept   | false => "#344a7a"
  :shining | true  => "#f0b83f"
  :shining | false => "#33589f"
  :muddy   | _     => "#6e4c34"
}

fn paint_vein(pen: Pen, seed: Int) {
  bend = (0.4 * scatter(seed, 0), 0.6 * scatter(seed, 1))
  from = (-0.44, 0.4 * scatter(seed, 2))
  to = (0.44, 0.4 * scatter(seed, 3))
  curve(pen, "rgb(255 255 255 / 0.035)", 0.03, from, bend, to)
}

fn paint_dust(pen: Pen, seed: Int) {
  for i in 0..7 {
    disc(pen, "rgb(226 220 218 / 0.3)", 0.27 * scatter(seed, i), 0.27 * scatter(seed, i + 10), 0.19)
  }

  for i in 20..38 {
    disc(pen, "#7d7785", 0.42 * scatter(seed, i), 0.42 * scatter(seed, i + 20), 0.016)
  }

  for i in 60..62 {
    at(pen, (0.36 * scatter(seed, i), 0.36 * scatter(seed, i + 10)), () => {
      pen.rotate(3.0 * scatter(seed, i + 20))
      box(pen, confetti[(seed + i) % confetti.size], -0.05, -0.025, 0.1, 0.05)
    })
  }
}

// The diamonds of neighboring tiles meet at their points, and join into a lattice.
fn paint_inlay(pen: Pen, diamond: Str, star: Str) {
  polygon(pen, diamond, [(0.0, -0.47), (0.47, 0.0), (0.0, 0.47), (-0.47, 0.0)])
  sparkle(pen, star, 0.0, 0.0, 0.34)
}

fn paint_shine(pen: Pen, counts: Bool) {
  if counts {
    paint_inlay(pen, "#ffe9a6", "#d98a26")
  } else {
    paint_inlay(pen, "#4a7fc6", "#9ccbf5")
  }

  gleam = "rgb(255 255 255 / 0.13)"
  polygon(pen, gleam, [(-0.47, 0.1), (0.1, -0.47), (0.36, -0.47), (-0.47, 0.36)])
  sparkle(pen, "#ffffff", -0.3, -0.3, 0.11)
}

fn paint_mud(pen: Pen, seed: Int) {
  for i in 0..9 {
    radius = 0.16 + 0.05 * scatter(seed, i + 20)
    disc(pen, "#452c1c", 0.22 * scatter(seed, i), 0.22 * scatter(seed, i + 10), radius)
  }

  for i in 30..37 {
    disc(pen, "#452c1c", 0.41 * scatter(seed, i), 0.41 * scatter(seed, i + 10), 0.04)
  }

  oval(pen, "#8a674b", 0.22 * scatter(seed, 0), 0.22 * scatter(seed, 10) - 0.04, 0.06, 0.03)
}
