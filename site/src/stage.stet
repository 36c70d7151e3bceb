// The canvas on which the line is drawn and danced.
import browser
import ./paint/backdrop { Backdrop }
import ./paint/scene
import ./rules/line { Line }
import ./rules/rooms

// More pixels than this cost a phone its frame rate, and look no sharper.
const max_pixel_ratio = 2.5

pub view Stage() {
  <canvas
    id="floor"
    role="img"
    aria-label="The dance floor"
    on.mount={await animate(element)}
  ></canvas>
}

fn animate(canvas: HTMLCanvasElement) {
  pen = canvas.get_context("2d") else return
  var scenery = Backdrop(), seconds = 0.0
  backdrop.fit(pen, pixels_across(canvas))
  loop {
    if canvas.width != pixels_across(canvas) { backdrop.fit(pen, pixels_across(canvas)) }
    scenery.paint(pen, rooms.all[0].plan.tiles, rooms.all[0].plan.tiles)
    scene.paint_drawing(pen, Line(rooms.all[0].plan), seconds)
    seconds = (await Window.next_frame()) / 1000.0
  }
}

fn pixels_across(canvas: HTMLCanvasElement) -> Int {
  ratio = min(window.device_pixel_ratio, max_pixel_ratio)
  (F64(canvas.client_width) * ratio).round().to_int_clamped(18, 4096)
}
