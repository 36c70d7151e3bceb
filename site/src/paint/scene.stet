// Paints all that stands on the floor or is drawn over it.
import math { pi }
import ../rules/couple
import ../rules/glide { Glide }
import ../rules/line { Line }
import ../rules/tile { Tile }
import ./dancers { Pose }
import ./shapes { Pen }
import ./tables
import ./tracks

// The couple wait at the line's tip, and breathe as the `seconds` go by.
pub fn paint_drawing(pen: Pen, line: Line, forecast: [Tile], seconds: F64) {
  tracks.paint_tracks(pen, line, line.steps())
  tracks.paint_latest_bar(pen, line, line.steps())
  tracks.paint_forecast(pen, line.plan.tiles, forecast)
  tracks.paint_line(pen, line, 0)
  tracks.paint_handle(pen, line, seconds)
  paint_standing(pen, line, resting_pose(line, seconds))
}

pub fn paint_dancing(pen: Pen, line: Line, danced: F64) {
  step = danced.to_int_clamped(0, line.steps())
  tracks.paint_tracks(pen, line, step)
  tracks.paint_latest_bar(pen, line, step)
  tracks.paint_line(pen, line, step)
  paint_standing(pen, line, dancing_pose(line, danced))
}

pub fn paint_finished(pen: Pen, line: Line, seconds: F64) {
  tracks.paint_tracks(pen, line, line.steps())
  paint_standing(pen, line, resting_pose(line, seconds))
}

// Whatever is nearer is painted later.
fn paint_standing(pen: Pen, line: Line, pose: Pose) {
  for center in line.plan.tables {
    if center.y <= pose.places.hands.y { tables.paint(pen, center) }
  }

  dancers.paint(pen, pose)
  for center in line.plan.tables {
    if center.y > pose.places.hands.y { tables.paint(pen, center) }
  }
}

fn dancing_pose(line: Line, danced: F64) -> Pose {
  distance = (danced * F64(couple.stride)).to_int_clamped(0, line.length())
  beats = danced / F64(couple.steps_per_beat)
  swirl = min(min(danced, F64(line.steps()) - danced) / 10.0, 1.0)
  Pose { places: Glide(line, distance), lift: 0.07 * swirl * (pi * beats).sin().abs(), swirl }
}

fn resting_pose(line: Line, seconds: F64) -> Pose {
  Pose { places: Glide(line, line.length()), lift: 0.02 * (2.0 * seconds).sin(), swirl: 0.0 }
}
