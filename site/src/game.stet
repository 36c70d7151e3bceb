// Whether the player is drawing, watching the dance, or looking at what it left.
import ./draft
import ./rules/couple
import ./rules/floor

pub const seconds_per_bar = 1.4
const steps_per_second = F64(couple.steps_per_bar) / seconds_per_bar

pub type Phase = drawing | dancing | finished

pub var phase = Phase.drawing

// How many steps the couple have danced, including part of the one that they're taking.
pub var danced = 0.0

live points_passed: Size = match @phase {
  :drawing => 0
  :dancing => @danced.to_int_clamped(0, draft.path.steps()) + 1
  :finished => draft.path.points.size
}

// The floor comes from the line and not from the frames, so a slow screen can't skip a touch.
pub live tiles = floor.partway(draft.path, @points_passed)

pub fn dance() {
  if draft.path.steps() == 0 { return }
  draft.let_go()
  @danced = 0.0
  @phase = :dancing
}

task play {
  run while @phase == :dancing

  var last_frame = await Window.next_frame()
  while @danced < F64(draft.path.steps()) {
    now = await Window.next_frame()

    // A hidden tab gets no frames, so a long gap counts as a short one.
    advance(min(now - last_frame, 200.0) / 1000.0)
    last_frame = now
  }

  finish()
}

fn advance(seconds: F64) {
  @danced = min(@danced + seconds * steps_per_second, F64(draft.path.steps()))
}

pub fn finish() {
  if @phase != :dancing { return }
  @phase = :finished
}

pub fn return_to_drawing() { @phase = :drawing }

pub fn go_on() {
  match @phase {
    :drawing => dance()
    :dancing => finish()
    :finished => return_to_drawing()
  }
}
