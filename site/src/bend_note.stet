// What a bend has done to the line's length, and what has stopped it.
import ./draft
import ./rules/bend { Obstacle }
import ./rules/couple

// The box is always there, so that a screen reader hears what's put in it.
pub view BendNote() {
  <div class="bend-note" aria-live="polite">
    if draft.grip is some(grip) {
      <p>{describe_change(draft.path.steps() - grip.before.steps())}</p>
      if grip.stopped_by is some(obstacle) { <p class="stop">{describe_stop(obstacle)}</p> }
    }
  </div>
}

fn describe_change(steps: Int) -> Text {
  if steps == 0 { return "The line is the same length" }
  tenths = (10 * steps.abs() + couple.steps_per_beat / 2) / couple.steps_per_beat
  "The line is {tenths / 10}.{tenths % 10} beats {if steps > 0 { "longer" } else { "shorter" }}"
}

expect describe_change(24) == "The line is 1.5 beats longer"
expect describe_change(4) == "The line is 0.3 beats longer"
expect describe_change(-1) == "The line is 0.1 beats shorter"
expect describe_change(-32) == "The line is 2.0 beats shorter"

table describe_stop(obstacle: Obstacle) -> Str {
  :wall  => "Stopped by the wall"
  :table => "Stopped by the table"
  :music => "Stopped by the music"
}
