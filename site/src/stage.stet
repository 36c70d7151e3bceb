// The canvas on which the line is drawn and danced.
import browser
import ./draft
import ./effects
import ./game
import ./paint/backdrop { Backdrop }
import ./paint/bursts
import ./paint/frame
import ./paint/grip
import ./paint/guide
import ./paint/scene
import ./paint/shapes { Pen }
import ./rules/grid { Point }
import ./rules/hint
import ./rules/hold { Stretch }

// More pixels than this cost a phone its frame rate, and look no sharper.
const max_pixel_ratio = 2.5

// Where the mouse is, while it's over the picture. A finger can't hover.
var mouse: Point? = none

// The step that a press of the mouse would hold.
live hovered = if @mouse is some(place) and game.phase == :drawing and draft.is_idle {
  hold.under(draft.path, place)
} else {
  none
}

live hint_curve = hint.curve(game.room)
live invites = game.room_number == 0 and draft.path.steps() == 0

// The browser's menu is held back while drawing, since it would swallow the end of a drag.
pub view Stage() {
  <canvas
    id="floor"
    role="img"
    aria-label="The dance floor"
    class.can-grab={@hovered is not none}
    class.grabbed={draft.is_held_by_pointer}
    on.pointerdown={
      if event.button == 0 and game.phase == :drawing { draft.press(event.id, point_of(event)) }
    }
    on.pointermove={
      @mouse = if event.touch { none } else { point_of(event) }
      draft.move(event.id, places_passed(event))
    }
    on.pointerleave={@mouse = none}
    on.pointerup={draft.release(event.id)}
    on.pointercancel={draft.release(event.id, is_interrupted: true)}
    on.contextmenu={if game.phase == :drawing { event.prevent_default() }}
    on.mount={await animate(element)}
  ></canvas>
}

fn point_of(event: PointerEvent) -> Point { frame.point_under(event.x, event.y, event.width) }

// The browser joins all of a frame's moves into one event, so going straight to the last would cut
// the bends of a quick hand. Some browsers don't give the others.
fn places_passed(event: PointerEvent) -> List<Point> {
  joined = browser.event_of(event.handle)?.as<browser.PointerEvent>()
    else panic("this isn't a pointer's event")
  moves = if joined.supports("getCoalescedEvents") { joined.get_coalesced_events() } else { [] }
  if moves.is_empty() { return [point_of(event)] }

  (left, top) = (event.client_x - event.x, event.client_y - event.y)
  moves.map(move => frame.point_under(move.client_x - left, move.client_y - top, event.width))
}

fn animate(canvas: HTMLCanvasElement) {
  pen = canvas.get_context("2d") else return
  var scenery = Backdrop(), seconds = 0.0
  loop {
    _ = backdrop.fit(pen, pixels_across(canvas))
    scenery.paint(pen, draft.path.plan.tiles, game.tiles)
    if Window.matches_media("(prefers-reduced-motion: reduce)") {
      paint_scene(pen, 0.0)
    } else {
      bursts.paint_twinkles(pen, game.tiles, seconds)
      paint_scene(pen, seconds)
      for burst in effects.rising { bursts.paint(pen, burst, seconds) }
    }

    seconds = (await Window.next_frame()) / 1000.0
  }
}

fn paint_scene(pen: Pen, seconds: F64) {
  match game.phase {
    :drawing => {
      guide.paint_bounds(pen, game.room.plan.tables)
      if game.shows_hint { guide.paint_hint(pen, @hint_curve, seconds) }
      scene.paint_drawing(pen, draft.path, draft.forecast, seconds)
      paint_hold(pen)
      if @invites { guide.paint_invitation(pen, draft.path.tip(), seconds) }
    }
    :dancing => scene.paint_dancing(pen, draft.path, game.danced)
    :finished => scene.paint_finished(pen, draft.path, seconds)
  }
}

fn paint_hold(pen: Pen) {
  if @hovered is some(step) {
    grip.paint_stretch(pen, draft.path, hold.stretch_around(draft.path, step), step)
  }

  held = draft.grip else return
  stretch = hold.stretch_around(held.before, held.step)
  gained = draft.path.steps() - held.before.steps()
  grip.paint_old_stretch(pen, held.before, stretch)
  grip.paint_stretch(pen, draft.path, Stretch { ..stretch, to: stretch.to + gained }, held.step_now)
  if held.stopped_by is not none {
    from = held.before.points[held.step]
    wanted = Point { x: from.x + held.pull.x, y: from.y + held.pull.y }
    grip.paint_thread(pen, draft.path.points[held.step_now], wanted)
  }
}

fn pixels_across(canvas: HTMLCanvasElement) -> Int {
  ratio = min(window.device_pixel_ratio, max_pixel_ratio)
  (F64(canvas.client_width) * ratio).round().to_int_clamped(18, 4096)
}
