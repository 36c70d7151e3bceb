// Paints a table, with what's left of the supper.
import math { tau }
import ../rules/grid { Point }
import ../rules/plan
import ./shapes { Pen, at, box, disc, in_tiles, oval, polygon, polyline }

pub fn paint(pen: Pen, center: Point) {
  radius = F64(plan.table_radius) / F64(grid.tile_size)
  at(pen, in_tiles(center), () => {
    oval(pen, "rgb(5 5 20 / 0.4)", 0.0, 0.22, radius + 0.1, radius - 0.1)
    for i in 0..16 {
      angle = tau * F64(i) / 16.0
      disc(
        pen,
        "#b04a66",
        (radius - 0.14) * angle.cos(),
        0.14 + (radius - 0.28) * angle.sin(),
        0.15,
      )
    }

    oval(pen, "#b04a66", 0.0, 0.05, radius, radius - 0.15)
    oval(pen, "#f3e7d6", 0.0, -0.15, radius, radius - 0.2)
    at(pen, (-0.1, -0.1), () => paint_cake(pen))
    at(pen, (0.52, -0.15), () => paint_glass(pen))
    at(pen, (0.36, 0.2), () => paint_glass(pen))
  })
}

fn paint_cake(pen: Pen) {
  oval(pen, "#cdbfb4", 0.0, 0.03, 0.43, 0.24)
  for (radius, base) in [(0.33, 0.0), (0.21, -0.25)] {
    oval(pen, "#e893a8", 0.0, base, radius, radius / 2.0)
    box(pen, "#e893a8", -radius, base - 0.23, 2.0 * radius, 0.23)
    oval(pen, "#fffaf2", 0.0, base - 0.23, radius, radius / 2.0)
  }

  disc(pen, "#c92c4c", 0.0, -0.54, 0.065)
}

fn paint_glass(pen: Pen) {
  oval(pen, "#a9b4c9", 0.0, 0.0, 0.07, 0.03)
  polyline(pen, "#a9b4c9", 0.025, [(0.0, 0.0), (0.0, -0.15)])
  polygon(pen, "#e5b653", [(0.0, -0.12), (0.1, -0.3), (-0.1, -0.3)])
}
