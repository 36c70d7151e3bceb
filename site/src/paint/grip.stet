// Paints the stretch of line that's being bent, or that a press would bend.
import browser
import ../rules/grid { Point }
import ../rules/hold { Stretch }
import ../rules/line { Line }
import ./shapes { Pen, at, disc, in_tiles, polyline, ring }
import ./tracks

const lime = "#c8ff7a"

// The stretch lights up, with a ring round the point that's held.
pub fn paint_stretch(pen: Pen, line: Line, stretch: Stretch, held: Size) {
  polyline(pen, lime, 0.11, corners_of(line, stretch))
  tracks.paint_dots(pen, line.points[..=stretch.to], stretch.from, lime, scale: 1.7)
  at(pen, in_tiles(line.points[held]), () => {
    disc(pen, "rgb(200 255 122 / 0.25)", 0.0, 0.0, 0.26)
    ring(pen, lime, 0.05, 0.26)
  })
}

// Where the stretch lay before it was bent.
pub fn paint_old_stretch(pen: Pen, before: Line, stretch: Stretch) {
  polyline(pen, "rgb(255 246 230 / 0.35)", 0.08, corners_of(before, stretch))
}

// A thread to where a held point is wanted, when it can't get there. The keys have no pointer to
// show how far they've gone on.
pub fn paint_thread(pen: Pen, held: Point, wanted: Point) {
  pen.save()
  pen.set_line_dash([0.08, 0.14])
  polyline(pen, "#ffb3bf", 0.05, [in_tiles(held), in_tiles(wanted)])
  pen.restore()
}

fn corners_of(line: Line, stretch: Stretch) -> List<(F64, F64)> {
  line.points[stretch.from..=stretch.to].map(in_tiles)
}
