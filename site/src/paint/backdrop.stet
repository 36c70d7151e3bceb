// A picture of the hall and its tiles. It's kept between frames, since little of it changes.
import browser
import ../rules/tile { Tile }
import ./frame
import ./hall
import ./shapes { Pen }
import ./tiles

// `painted` has each tile as it's shown, and whether it counts toward the score.
pub type Backdrop { pen: Pen, painted: Map<Int, (Tile, Bool)> = Map() }

pub fn Backdrop.new() -> Backdrop {
  canvas = document.create_element("canvas")
  Backdrop { pen: canvas.get_context("2d") else panic("this browser can't draw on a canvas") }
}

// Makes the pen's canvas this many pixels wide, and has the pen measure in tiles. Returns true if
// that wasn't so already, in which case the canvas is blank.
pub fn fit(pen: Pen, width: Int) -> Bool {
  // When the browser's graphics restart, it wipes the canvas and resets the pen's measure.
  if pen.canvas.width == width and not pen.get_transform().is_identity { return false }

  scale = F64(width) / frame.width
  pen.canvas.width = width
  pen.canvas.height = (frame.height * scale).floor()
  pen.scale(scale, scale)
  pen.translate(frame.border, frame.wall_height)
  true
}

pub fn Backdrop.paint(edit self, target: Pen, before: [Tile], now: [Tile]) {
  if fit(@pen, target.canvas.width) {
    hall.paint(@pen)
    @painted.clear()
  }

  for index, tile in now {
    counts = before[index] == :dusty
    if @painted.get(index) == some((tile, counts)) { continue }
    tiles.paint(@pen, index, tile, counts)
    @painted[index] = (tile, counts)
  }

  target.save()
  target.reset_transform()
  target.draw_image(@pen.canvas, 0, 0)
  target.restore()
  hall.paint_moonlight(target)
}
