// Paints the puff, splash or sparkle that rises from a tile as it changes.
import browser
import math { tau }
import ../rules/grid
import ../rules/tile { Tile }
import ./shapes { Pen, at, disc, in_tiles, ring, scatter, sparkle }

pub const seconds_long = 0.9

// `start` is in seconds, on the clock that frames use.
pub data Burst { index: Int, tile: Tile, start: F64 }

pub fn paint(pen: Pen, burst: Burst, seconds: F64) {
  age = max(seconds - burst.start, 0.0) / seconds_long
  if age >= 1.0 { return }
  spread = 1.0 - (1.0 - age) * (1.0 - age)
  at(pen, in_tiles(grid.center_of(burst.index)), () => {
    pen.global_alpha = 1.0 - age * age
    if burst.tile == :shining { ring(pen, "#ffe9a6", 0.08 * (1.0 - age), 0.3 + 0.7 * spread) }
    for i in 0..9 {
      angle = tau * (F64(i) + 0.4 * scatter(burst.index, i)) / 9.0
      reach = spread * (0.8 + 0.3 * scatter(burst.index, i + 9))
      (x, y) = (reach * angle.cos(), reach * angle.sin())
      match burst.tile {
        :shining => sparkle(pen, "#fff3c9", x, y - 0.3 * age, 0.2 - 0.12 * age)
        :muddy => disc(pen, "#86593a", x, 0.6 * y + 2.0 * age * (age - 1.0), 0.09 - 0.04 * age)
        else => disc(pen, "rgb(215 208 214 / 0.3)", 0.7 * x, 0.6 * y - 0.4 * age, 0.14 + 0.16 * age)
      }
    }
  })
}

// Each shining tile catches the light now and then.
pub fn paint_twinkles(pen: Pen, tiles: [Tile], seconds: F64) {
  for index, tile in tiles {
    if tile != :shining { continue }
    strength = (1.7 * seconds + tau * scatter(index, 0)).sin() - 0.7
    if strength <= 0.0 { continue }
    (x, y) = in_tiles(grid.center_of(index))
    sparkle(pen, "#ffffff", x + 0.25, y - 0.25, strength)
  }
}
