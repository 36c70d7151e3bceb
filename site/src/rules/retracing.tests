// Drags back along random lines that have twirls, sharp corners and tight places.
import ./grid { Point }
import ./helpers { drag_through, first_steps, place_for, sample_rooms, straight_line }
import ./line { Line }
import ./plan { Plan }
import ./rooms { Room }
import ./steering { Drag }
import ./twirl

// A way to draw more. A flick is a few steps in any direction, such as an arrow key takes.
type Move = click(x: u8, y: u8) | flick(across: i8, down: i8, steps: u8) | stay

// A move, and then up to two twirls.
data Turn { move: Move, twirls: u8 }

// A line, and the steps at which its twirls end. They're noted as they're added, so that these
// tests don't rely on the code that finds them.
data Drawing { line: Line, twirl_ends: List<Size> = [] }

fn with_long_music(room: Room) -> Plan { Plan { ..room.plan, bars: 60 } }

const open_floor = with_long_music(first_steps)

fn drawn(from: Line, turns: [Turn]) -> Drawing {
  var drawing = Drawing { line: from }
  for turn in turns {
    tip = drawing.line.tip()
    match turn.move {
      :click(x, y) => steering.press(edit drawing.line, place_for(x, y))
      :flick(across, down, steps) => {
        target = Point { x: tip.x + 1000 * Int(across), y: tip.y + 1000 * Int(down) }
        for _ in 0..=steps % 9 { _ = steering.step_toward(edit drawing.line, target) }
      }
      :stay => {}
    }

    for _ in 0..turn.twirls % 3 {
      twirl.add(edit drawing.line)
      drawing.twirl_ends.push(drawing.line.steps())
    }
  }

  drawing
}

// What a hand does about a loop on its way back.
type Passing = round | other_way_round | skip

// The places from the tip back to a step. The loops are passed in each of these ways in turn.
fn way_back(drawing: Drawing, to: Size, passings: [Passing]) -> List<(Int, Int)> {
  points = drawing.line.points
  var places = List<Point>(), step = drawing.line.steps(), passed = 0
  while step > to {
    if drawing.twirl_ends.has(step) {
      match passings[passed % passings.size] {
        :round => places.extend(points[step - 24..step].reversed())
        :other_way_round => places.extend(points[step - 23..=step])
        :skip => {}
      }

      step -= 24
      passed += 1
    } else {
      step -= 1
      places.push(points[step])
    }
  }

  places.map(place => (place.x, place.y))
}

test "dragging back along any line, as it's shown, rubs all of it out" (
  room: u8,
  turns: [Turn; 6],
) {
  drawing = drawn(Line(with_long_music(sample_rooms[room % 3])), turns)
  var line = copy drawing.line
  drag_through(edit line, way_back(drawing, 0, [:round]))
  expect line.steps() == 0
}

test "dragging back ends the line there, whichever loops it goes round or skips" (
  turns: [Turn; 6],
  passings: [Passing; 5],
) {
  drawing = drawn(straight_line(open_floor, 40), turns)
  var line = copy drawing.line
  drag_through(edit line, way_back(drawing, 10, passings))
  expect line == straight_line(open_floor, 10)
}

test "a line that's folded among its twirls is rubbed out too" {
  corner = Turn { move: :click(0, 0), twirls: 0 }
  turns: List<Turn> = each(
    [
      Turn { ..corner, twirls: 1 },
      Turn { move: :flick(0, 1, 1), twirls: 0 },
      Turn { ..corner, twirls: 2 },
      Turn { move: :stay, twirls: 1 },
    ],
    [corner, Turn { move: :flick(0, 1, 6), twirls: 1 }, Turn { ..corner, twirls: 1 }],
  )

  drawing = drawn(straight_line(open_floor, 40), turns)
  for passings in [[Passing.round; 3], [:round, :round, :skip]] {
    var line = copy drawing.line
    drag_through(edit line, way_back(drawing, 10, passings))
    expect line == straight_line(open_floor, 10)
  }
}

// What's left of a straight line with twirls, after a hand goes back by every fourth of its points.
fn left_by_a_loose_hand(gaps: [(u8, u8)], passings: [Passing], wobbles: [(i8, i8)]) -> Size {
  turns = gaps.map(((steps, twirls)) => Turn { move: :flick(1, 0, steps), twirls })
  drawing = drawn(straight_line(open_floor, 40), turns)
  var places = List<(Int, Int)>()
  for i, (x, y) in way_back(drawing, 10, passings) {
    (across, down) = wobbles[i % wobbles.size]
    if i % 4 == 0 { places.push((x + Int(across), y + Int(down))) }
  }

  var line = copy drawing.line
  drag_through(edit line, places + [(2500, 5500)])
  line.steps()
}

expect left_by_a_loose_hand(
  [(0, 2), (4, 2), (4, 2), (4, 2)],
  [:skip, :other_way_round, :skip],
  [(0, 0), (0, 0), (0, 0), (0, 0), (0, 0), (0, 0), (0, 13)],
) == 0

test "a hand that wobbles and cuts into the loops still rubs a straight line out" (
  gaps: [(u8, u8); 4],
  passings: [Passing; 3],
  wobbles: [(i8, i8); 7],
) {
  expect left_by_a_loose_hand(gaps, passings, wobbles) == 0
}

test "no drag leaves part of a twirl, however it strays from the line" (
  room: u8,
  turns: [Turn; 4],
  passings: [Passing; 3],
  strays: [(i8, i8); 7],
) {
  drawing = drawn(Line(with_long_music(sample_rooms[room % 3])), turns)
  var line = copy drawing.line
  var pointer = line.tip(), kept = line.steps()
  var drag = Drag(pointer)
  for i, (x, y) in way_back(drawing, 0, passings) {
    (across, down) = strays[i / 4 % strays.size]
    place = Point { x: x + 3 * Int(across), y: y + 3 * Int(down) }

    // These moves are too small to both rub out and draw, so none can hide what it left.
    while pointer != place {
      pointer = Point {
        x: place.x.clamp(pointer.x - 20, pointer.x + 20),
        y: place.y.clamp(pointer.y - 20, pointer.y + 20),
      }

      drag.move_to(edit line, pointer)
      kept = min(kept, line.steps())
      expect not drawing.twirl_ends.any(end => end - 24 < kept < end)
    }
  }
}

test "a straight drag that leaves a twirl clear of the line before it keeps it, and draws on" (
  turns: [Turn; 4],
  across: i8,
  down: i8,
) {
  var drawing = drawn(Line(open_floor), turns)
  twirl.add(edit drawing.line)
  drawing.twirl_ends.push(drawing.line.steps())
  (tip, heading) = (drawing.line.tip(), F64(down).atan2(F64(across)))
  ray = List.filled_by(45, i => {
    distance = 600.0 + 100.0 * F64(i)
    (
      tip.x + (distance * heading.cos()).to_int_clamped(-5000, 5000),
      tip.y + (distance * heading.sin()).to_int_clamped(-5000, 5000),
    )
  })

  var line = copy drawing.line
  drag_through(edit line, [ray[44]])
  is_ambiguous = way_back(drawing, 0, [:skip]).any(((x, y)) => {
    ray.any(place => Point { x, y }.distance_squared(Point { x: place.0, y: place.1 }) < 450 * 450)
  })

  if not is_ambiguous and line.plan.has_space_at(Point { x: ray[44].0, y: ray[44].1 }) {
    expect line.points.starts_with(drawing.line.points)
    expect line.steps() >= drawing.line.steps() + 45
  }
}
