// Paints all that stands on the floor or is drawn over it.
import math { pi }
import ../rules/couple
import ../rules/grid { Point }
import ../rules/line { Line }
import ../rules/tile { Tile }
import ./dancers { Pose }
import ./shapes { Pen, in_tiles }
import ./tables
import ./tracks

// The couple wait at the line's tip, and breathe as the `seconds` go by.
pub fn paint_drawing(pen: Pen, line: Line, forecast: [Tile], seconds: F64) {
  tracks.paint_tracks(pen, line, line.steps())
  tracks.paint_latest_bar(pen, line, line.steps())
  tracks.paint_forecast(pen, line.plan.tiles, forecast)
  tracks.paint_line(pen, line, 0)
  tracks.paint_handle(pen, line, seconds)
  paint_standing(pen, line, resting_pose(line, seconds))
}

pub fn paint_dancing(pen: Pen, line: Line, danced: F64) {
  step = danced.to_int_clamped(0, line.steps())
  tracks.paint_tracks(pen, line, step)
  tracks.paint_latest_bar(pen, line, step)
  tracks.paint_line(pen, line, step)
  paint_standing(pen, line, dancing_pose(line, danced))
}

pub fn paint_finished(pen: Pen, line: Line, seconds: F64) {
  tracks.paint_tracks(pen, line, line.steps())
  paint_standing(pen, line, resting_pose(line, seconds))
}

// Whatever is nearer is painted later.
fn paint_standing(pen: Pen, line: Line, pose: Pose) {
  for center in line.plan.tables {
    if in_tiles(center).1 <= pose.hands.1 { tables.paint(pen, center) }
  }

  dancers.paint(pen, pose)
  for center in line.plan.tables {
    if in_tiles(center).1 > pose.hands.1 { tables.paint(pen, center) }
  }
}

// Between two steps, everyone is the same share of the way, so the partners stay opposite.
fn dancing_pose(line: Line, danced: F64) -> Pose {
  step = danced.to_int_clamped(0, line.steps())
  from = line.couple_at(step)
  to = line.couple_at(min(step + 1, line.steps()))
  share = danced - F64(step)
  beats = danced / F64(couple.steps_per_beat)
  swirl = min(min(danced, F64(line.steps()) - danced) / 10.0, 1.0)
  Pose {
    hands: between(from.hands, to.hands, share),
    broom: between(from.broom, to.broom, share),
    mop: between(from.mop, to.mop, share),
    lift: 0.07 * swirl * (pi * beats).sin().abs(),
    swirl,
  }
}

fn between(from: Point, to: Point, share: F64) -> (F64, F64) {
  (from_x, from_y) = in_tiles(from)
  (to_x, to_y) = in_tiles(to)
  (from_x + (to_x - from_x) * share, from_y + (to_y - from_y) * share)
}

fn resting_pose(line: Line, seconds: F64) -> Pose {
  pair = line.couple_at(line.steps())
  Pose {
    hands: in_tiles(pair.hands),
    broom: in_tiles(pair.broom),
    mop: in_tiles(pair.mop),
    lift: 0.02 * (2.0 * seconds).sin(),
    swirl: 0.0,
  }
}
