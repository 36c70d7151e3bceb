// Paints the help that's given on the floor itself.
import browser
import ../rules/grid { Point }
import ../rules/plan
import ./shapes { Pen, at, box, in_tiles, polygon, polyline, ring, stroke }

const pink = "#ff9db5"

// The dashes creep along, to show which way to go where the hint crosses itself.
pub fn paint_hint(pen: Pen, curve: [Point], seconds: F64) {
  pen.save()
  pen.set_line_dash([0.14, 0.2])
  pen.line_dash_offset = -0.5 * seconds
  polyline(pen, pink, 0.08, curve.map(in_tiles))
  pen.restore()

  (from_x, from_y) = in_tiles(curve[curve.size - 2])
  (x, y) = in_tiles(curve[curve.size - 1])
  at(pen, (x, y), () => {
    pen.rotate((y - from_y).atan2(x - from_x))
    polygon(pen, pink, [(0.25, 0.0), (-0.15, 0.2), (-0.15, -0.2)])
  })
}

// A speech bubble below the couple's hands.
pub fn paint_invitation(pen: Pen, hands: Point, seconds: F64) {
  at(pen, in_tiles(hands), () => {
    pen.translate(0, 0.6 + 0.04 * (3.0 * seconds).sin())
    polygon(pen, "#fff6e6", [(0.0, 0.0), (0.2, 0.25), (-0.2, 0.25)])
    box(pen, "#fff6e6", -1.7, 0.22, 3.4, 0.8, radius: 0.4)

    // A browser may refuse to set type that's less than a pixel high.
    pen.scale(0.01, 0.01)
    pen.font = "italic 45px Georgia, 'Liberation Serif', serif"
    pen.text_align = :center
    pen.fill_style = "#2a1c2e"
    pen.fill_text("Drag from here", 0, 76, 300)
  })
}

// A faint chalk edge around the space that the hands can reach.
pub fn paint_bounds(pen: Pen, tables: [Point]) {
  tile = F64(grid.tile_size)
  inset = F64(plan.clearance) / tile
  chalk = "rgb(255 246 230 / 0.13)"
  pen.begin_path()
  pen.rect(inset, inset, F64(grid.columns) - 2.0 * inset, F64(grid.rows) - 2.0 * inset)
  stroke(pen, chalk, 0.03)
  for center in tables {
    at(pen, in_tiles(center), () => ring(pen, chalk, 0.03, inset + F64(plan.table_radius) / tile))
  }
}
