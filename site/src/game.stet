// The room that's open, and whether its dance is being drawn, danced or judged.
import ./address
import ./draft
import ./effects
import ./progress
import ./rules/couple
import ./rules/floor
import ./rules/line { Line }
import ./rules/rooms
import ./rules/score
import ./sketchbook
import ./sound

const seconds_per_bar = 1.4
const steps_per_second = F64(couple.steps_per_bar) / seconds_per_bar

pub type Phase = drawing | dancing | finished

pub var room_number = 0
pub var phase = Phase.drawing
pub var shows_hint = true
pub var shows_help = false

// Whether the line came from a link, in which case it's only for watching.
pub var is_guest_dance = false

// How many steps the couple have danced, including part of the one that they're taking.
pub var danced = 0.0
var next_beat = 0

pub live room = rooms.all[@room_number]

// The line on the floor always belongs to the room that's open, and no dance is an empty one.
tested claim draft.path.plan == @room.plan
tested claim @phase == :drawing or draft.path.steps() > 0

pub live is_won = @phase == :finished
  and not @is_guest_dance
  and @room.has_stars()
  and score.of_dance(draft.path).stars() >= score.stars_when_clean

pub live points_passed: Size = match @phase {
  :drawing => 0
  :dancing => @danced.to_int_clamped(0, draft.path.steps()) + 1
  :finished => draft.path.points.size
}

// The floor comes from the line and not from the frames, so a slow screen can't skip a touch.
pub live tiles = floor.partway(draft.path, @points_passed)

task keep_line {
  restart on draft.path

  if not @is_guest_dance { sketchbook.keep(@room, draft.path) }
}

pub fn enter(number: Int) {
  @is_guest_dance = false
  @room_number = number
  @phase = :drawing
  @shows_hint = number == 0
  draft.begin(sketchbook.line_in(@room))
}

pub fn watch_guest(line: Line) {
  @is_guest_dance = true
  draft.begin(line)
  dance()
}

pub fn toggle_hint() { @shows_hint = not @shows_hint and @room.has_stars() }
pub fn open_help() { @shows_help = true }
pub fn close_help() { @shows_help = false }

pub fn dance() {
  if draft.path.steps() == 0 { return }
  draft.end_gesture()
  @danced = 0.0
  @next_beat = 0
  @phase = :dancing
}

task play {
  run while @phase == :dancing

  var last_frame = (await Window.next_frame()) / 1000.0
  while @danced < F64(draft.path.steps()) {
    now = (await Window.next_frame()) / 1000.0

    // A hidden tab gets no frames, so a long gap counts as a short one.
    advance(min(now - last_frame, 0.2), now)
    last_frame = now
    if cue(@next_beat) { @next_beat += 1 }
  }

  finish()
}

// Sends a beat to be played a moment early, so that uneven frames don't make the music stumble.
// Returns false if it isn't due yet.
fn cue(beat: Int) -> Bool {
  step = beat * couple.steps_per_beat
  delay = (F64(step) - @danced) / steps_per_second
  if delay > 0.1 or step >= draft.path.steps() { return false }
  sound.play_beat(beat, max(delay, 0.0))
  true
}

fn advance(seconds: F64, now: F64) {
  before = copy @tiles
  @danced = min(@danced + seconds * steps_per_second, F64(draft.path.steps()))
  for index, tile in @tiles {
    counts = @room.plan.tiles[index] == :dusty
    if counts and tile != before[index] {
      effects.announce(index, tile, @points_passed / couple.steps_per_beat, now)
    }
  }
}

pub fn finish() {
  if @phase != :dancing { return }
  @phase = :finished
  if not @is_guest_dance { progress.record(@room, draft.path) }
  sound.play_ending(score.of_dance(draft.path).stars())
}

pub fn return_to_drawing() {
  if @is_guest_dance { address.go_to(@room_number) } else { @phase = :drawing }
}

pub fn go_on() {
  match @phase {
    :drawing => dance()
    :dancing => finish()
    :finished => if @is_won { address.go_to(@room_number + 1) } else { return_to_drawing() }
  }
}
