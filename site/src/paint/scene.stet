// Paints all that stands on the floor or is drawn over it.
import ../rules/couple
import ../rules/line { Line }
import ./dancers { Pose }
import ./shapes { Pen, in_tiles }
import ./tables

// The couple wait at the line's tip, and breathe as the `seconds` go by.
pub fn paint_drawing(pen: Pen, line: Line, seconds: F64) {
  paint_standing(pen, line, resting_pose(line, seconds))
}

// Whatever is nearer is painted later.
fn paint_standing(pen: Pen, line: Line, pose: Pose) {
  for center in line.plan.tables {
    if in_tiles(center).1 <= pose.hands.1 { tables.paint(pen, center) }
  }

  dancers.paint(pen, pose)
  for center in line.plan.tables {
    if in_tiles(center).1 > pose.hands.1 { tables.paint(pen, center) }
  }
}

fn resting_pose(line: Line, seconds: F64) -> Pose {
  pair = line.couple_at(line.steps())
  Pose {
    hands: in_tiles(pair.hands),
    broom: in_tiles(pair.broom),
    mop: in_tiles(pair.mop),
    lift: 0.02 * (2.0 * seconds).sin(),
    swirl: 0.0,
  }
}
