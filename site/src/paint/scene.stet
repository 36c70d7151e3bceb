// Paints all that stands on the floor or is drawn over it.
import ../rules/couple
import ../rules/line { Line }
import ../rules/tile { Tile }
import ./dancers { Pose }
import ./shapes { Pen, in_tiles }
import ./tables
import ./tracks

// The couple wait at the line's tip, and breathe as the `seconds` go by.
pub fn paint_drawing(pen: Pen, line: Line, forecast: [Tile], seconds: F64) {
  paint_tracks_to(pen, line, line.steps())
  tracks.paint_line(pen, line, 0)
  tracks.paint_forecast(pen, line.plan.tiles, forecast)
  tracks.paint_handle(pen, line, seconds)
  paint_standing(pen, line, resting_pose(line, seconds))
}

// Only the latest bar is bright, so that a long dance doesn't become a tangle.
fn paint_tracks_to(pen: Pen, line: Line, step: Size) {
  tracks.paint_tracks(pen, line, 0, step, 0.35)
  tracks.paint_tracks(pen, line, max(step - couple.steps_per_bar, 0), step, 0.9)
}

// Whatever is nearer is painted later.
fn paint_standing(pen: Pen, line: Line, pose: Pose) {
  for center in line.plan.tables {
    if in_tiles(center).1 <= pose.hands.1 { tables.paint(pen, center) }
  }

  dancers.paint(pen, pose)
  for center in line.plan.tables {
    if in_tiles(center).1 > pose.hands.1 { tables.paint(pen, center) }
  }
}

fn resting_pose(line: Line, seconds: F64) -> Pose {
  pair = line.couple_at(line.steps())
  Pose {
    hands: in_tiles(pair.hands),
    broom: in_tiles(pair.broom),
    mop: in_tiles(pair.mop),
    lift: 0.02 * (2.0 * seconds).sin(),
    swirl: 0.0,
  }
}
