// Paints the broom and the mop, holding hands.
import browser
import ../rules/glide { Glide }
import ../rules/tile { Partner }
import ./shapes { Pen, at, box, curve, disc, in_tiles, oval, polygon, polyline }

// `lift` is how far they've risen on their toes. `swirl` goes from 0 at rest to 1 in full swing.
pub data Pose { places: Glide, lift: F64, swirl: F64 }

const wood = "#dba064"
const steel = "#5fb4d4"
const ink = "#2a1c2e"
const rose = "#e0506f"

pub fn paint(pen: Pen, pose: Pose) {
  (broom, mop) = (in_tiles(pose.places.broom), in_tiles(pose.places.mop))
  for (x, y) in [broom, mop] { oval(pen, "rgb(5 5 20 / 0.35)", x, y + 0.14, 0.48, 0.2) }

  far_to_near: List<Partner> = if broom.1 < mop.1 { [:broom, :mop] } else { [:mop, :broom] }

  paint_partner(pen, pose, far_to_near[0])
  paint_partner(pen, pose, far_to_near[1])
}

fn paint_partner(pen: Pen, pose: Pose, partner: Partner) {
  (x, y) = in_tiles(if partner == :broom { pose.places.broom } else { pose.places.mop })
  hands = in_tiles(pose.places.hands)
  (hands_x, hands_y) = (hands.0 - x, hands.1 - y)

  // They lean away from their hands, and their skirts trail behind them.
  lean = -hands_x * (0.04 + 0.12 * pose.swirl)
  trail = -hands_y * 0.15 * pose.swirl
  is_near = hands_y < 0.0
  at(pen, (x, y - pose.lift), () => {
    if is_near {
      paint_arms(pen, partner, (0.75 * lean, -0.75), (hands_x, hands_y - 0.1))
    }

    pen.rotate(lean)
    if partner == :broom { paint_broom(pen, trail) } else { paint_mop(pen, trail, pose.swirl) }
    pen.rotate(-lean)
    if not is_near {
      paint_arms(pen, partner, (0.75 * lean, -0.75), (hands_x, hands_y - 0.1))
    }
  })
}

fn paint_arms(pen: Pen, partner: Partner, shoulder: (F64, F64), hands: (F64, F64)) {
  (dx, dy) = (hands.0 - shoulder.0, hands.1 - shoulder.1)
  length = dx.hypot(dy)
  for bow in [-0.4 / length, 0.4 / length] {
    elbow = (shoulder.0 + dx / 2.0 - dy * bow, shoulder.1 + dy / 2.0 + dx * bow + 0.1)
    curve(pen, ink, 0.1, shoulder, elbow, hands)
    shapes.stroke(pen, if partner == :broom { wood } else { steel }, 0.05)
  }

  disc(pen, "#fff6e6", hands.0 - 0.06 * dx / length, hands.1 - 0.06 * dy / length, 0.1)
}

// A dark shape behind each partner lets it stand out from gold and from dust.
fn paint_outline(pen: Pen, trail: F64) {
  polygon(pen, ink, [
    (0.0, -0.5), (0.24, -0.22), (0.36 + trail, 0.1), (0.15 + trail, 0.21), (trail - 0.15, 0.21),
    (trail - 0.36, 0.1), (-0.24, -0.22), (0.0, -0.5), (0.0, -1.3),
  ])
  shapes.stroke(pen, ink, 0.18)
}

fn paint_broom(pen: Pen, trail: F64) {
  paint_outline(pen, trail)
  polyline(pen, wood, 0.12, [(0.0, -0.4), (0.0, -1.3)])
  for i in -7..=7 {
    across = F64(i) / 7.0
    hem = (0.38 * across + trail, 0.24 - 0.12 * across * across)
    color = if i % 2 == 0 { "#d9962e" } else { "#f8cf6b" }
    curve(pen, color, 0.07, (0.07 * across, -0.5), (0.3 * across, -0.25), hem)
  }

  curve(pen, rose, 0.035, (-0.21, -0.27), (0.0, -0.17), (0.21, -0.27))
  box(pen, rose, -0.13, -0.56, 0.26, 0.12, radius: 0.04)
  at(pen, (0.0, -1.36), () => {
    paint_face(pen, "#f3c896")
    pen.rotate(0.45)
    paint_bow(pen, rose, -0.26)
  })
}

fn paint_mop(pen: Pen, trail: F64, swirl: F64) {
  paint_outline(pen, trail)
  polyline(pen, steel, 0.12, [(0.0, -0.3), (0.0, -1.3)])
  for i in -5..=5 {
    across = F64(i) / 5.0
    ragged = 0.05 * shapes.scatter(1, i)
    hem = ((0.36 + 0.08 * swirl) * across + trail, 0.2 - 0.15 * across * across + ragged)
    color = if i % 2 == 0 { "#b5d9e8" } else { "#f2fbff" }
    curve(pen, color, 0.095, (0.08 * across, -0.36), (0.42 * across, -0.38), hem)
  }

  box(pen, "#35799c", -0.15, -0.47, 0.3, 0.15, radius: 0.05)
  paint_bow(pen, "#f2fbff", -1.0)
  at(pen, (0.0, -1.36), () => {
    paint_face(pen, "#bfe4f2")
    pen.rotate(-0.18)
    box(pen, "#100e1c", -0.16, -0.52, 0.32, 0.34, radius: 0.04)
    box(pen, steel, -0.16, -0.3, 0.32, 0.08)
    box(pen, "#100e1c", -0.28, -0.22, 0.56, 0.07, radius: 0.03)
  })
}

fn paint_face(pen: Pen, skin: Str) {
  disc(pen, ink, 0.0, 0.0, 0.27)
  disc(pen, skin, 0.0, 0.0, 0.24)
  for side in [-1.0, 1.0] {
    curve(pen, ink, 0.025, (side * 0.05, -0.03), (side * 0.095, 0.03), (side * 0.14, -0.03))
    disc(pen, "rgb(224 80 111 / 0.45)", side * 0.15, 0.07, 0.045)
  }

  curve(pen, ink, 0.025, (-0.055, 0.1), (0.0, 0.17), (0.055, 0.1))
}

fn paint_bow(pen: Pen, color: Str, y: F64) {
  polygon(pen, color, [(-0.18, y - 0.09), (0.18, y + 0.09), (0.18, y - 0.09), (-0.18, y + 0.09)])
  disc(pen, color, 0.0, y, 0.05)
}
