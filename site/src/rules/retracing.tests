// What a drag rubs out and what it leaves, first on chosen lines, and then on random ones that have
// twirls, sharp corners and tight places.
import math { tau }
import vectors { vec2 }
import ./grid { Point }
import ./helpers { drag_through, dusty_room, first_steps, place_for, sample_rooms, straight_line }
import ./line { Line }
import ./plan { Plan }
import ./rooms { Room }
import ./steering { Drag }
import ./twirl
import ./vector

test "dragging back along the line rubs it out" {
  var line = Line(dusty_room())
  drag_through(edit line, [(9500, 5500), (5500, 5600)], moves: each(1, 50))
  expect line == straight_line(dusty_room(), 30)
}

test "a narrow U-turn, or crossing the line, rubs nothing out" {
  var line = Line(dusty_room())
  drag_through(edit line, [(9500, 5500), (9500, 6300), (5500, 6300), (5500, 2500)])
  expect line.points[..=60] == straight_line(dusty_room(), 60).points
  expect line.steps() > 140
}

// A line that goes three tiles to the right, and then twirls at (5.5, 5.5).
fn twirled_line(twirls: Int) -> Line {
  var line = straight_line(dusty_room(), 30)
  for _ in 0..twirls { twirl.add(edit line) }

  line
}

test "a drag goes on from a twirl and leaves it whole, even if it takes hold behind the tip" {
  before = twirled_line(each(1, 2, 5))
  for (x, y) in [
    (5500, 5500), (5150, 5500), (5100, 5500), (5300, 5750), (5500, 5850), (5700, 5300),
  ] {
    for to in [(9500, 5500), (5500, 2000), (5500, 9000), (8500, 8500)] {
      var line = copy before
      var drag = Drag(Point { x, y })
      drag.move_to(edit line, Point { x: to.0, y: to.1 })
      expect line.steps() > before.steps() + 25 and line.points[..=before.steps()] == before.points
    }
  }
}

test "a twirl at the start is left whole by a drag in any direction" {
  var before = Line(Plan { ..dusty_room(), start: Point { x: 8500, y: 5500 } })
  twirl.add(edit before)
  for sixteenths in 0..16 {
    var line = copy before
    heading = tau * F64(sixteenths) / 16.0
    ahead = vector.nearest_point(vec2(heading.cos(), heading.sin()) * 100.0)
    drag_through(edit line, [(8500 + 20 * ahead.x, 5500 + 20 * ahead.y)])
    expect line.steps() > 24 and line.points[..=24] == before.points
  }
}

test "dragging back along the line rubs out the twirls that it passes, and no others" {
  (before, moves) = (twirled_line(each(1, 3)), each(1, 50))
  for y in [5250, 5500, 5750] {
    var line = copy before
    drag_through(edit line, [(9500, 5500), (9000, y), (5300, y)], moves: moves)
    expect line == before
    var drag = Drag(Point { x: 5300, y })
    drag.move_to(edit line, Point { x: 3500, y })
    expect line == straight_line(dusty_room(), 10)
  }
}

test "dragging back round two twirls in turn rubs out both" {
  var line = twirled_line(2)
  way_back = line.points[10..].reversed().map(point => (point.x, point.y))
  drag_through(edit line, way_back)
  expect line == straight_line(dusty_room(), 10)
}

test "going once round a loop rubs out one twirl, at any speed, even at the start" {
  (steps, moves) = (each(0, 30), each(1, 2, 100))
  var line = straight_line(dusty_room(), steps)
  twirl.add(edit line)
  x = line.tip().x
  round = [(-400, 5700), (-400, 6200), (0, 6400), (400, 6200), (400, 5700), (0, 5500)]
  drag_through(edit line, round.map(((across, y)) => (x + across, y)), moves: moves)
  expect line == straight_line(dusty_room(), steps)
}

test "a drag across a loop draws nothing until it's clear, and coming back keeps the twirl" {
  var line = twirled_line(1)
  drag_through(edit line, [(5500, 6800)])
  expect line == twirled_line(1)
  drag_through(edit line, [(5500, each(6400, 6820)), (5500, 5500), (8500, 5500)])
  expect line.steps() == 80 and line.points[..=54] == twirled_line(1).points
}

test "a drag draws on from a twirl after a hairpin, unless it goes back to the hairpin first" {
  var line = straight_line(dusty_room(), 60)
  for _ in 0..4 {
    expect steering.step_toward(edit line, Point { x: 0, y: 5500 })
  }

  twirl.add(edit line)
  var onward = copy line
  drag_through(edit onward, [(5500, 5500)])
  expect onward.steps() == 110 and onward.points[..=88] == line.points
  drag_through(edit line, [(8500, 5500), (5500, 5500)])
  expect line == straight_line(dusty_room(), 30)
}

test "twirls that are only a step or two apart are rubbed out together" {
  var line = twirled_line(1)
  for _ in 0..each(1, 2, 3, 4, 5) {
    expect steering.step_toward(edit line, Point { x: 9500, y: 5500 })
  }

  twirl.add(edit line)
  drag_through(edit line, [(3500, 5500)])
  expect line == straight_line(dusty_room(), 10)
}

test "a loop that's drawn by hand isn't taken for a twirl, though it's as long" {
  var line = straight_line(dusty_room(), 30)
  for (x, y) in [(6100, 5500), (6100, 6100), (5500, 6100), (5500, 5500)] {
    steering.press(edit line, Point { x, y })
  }

  expect line.steps() == 54 and line.tip() == line.points[30]
  drag_through(edit line, [(5500, 5800)])
  expect line.steps() == 51
}

// A way to draw more. A flick is a few steps in any direction, such as an arrow key takes.
type Move = click(x: u8, y: u8) | flick(across: i8, down: i8, steps: u8) | stay

// A move, and then up to two twirls.
data Turn { move: Move, twirls: u8 }

// A line, and the steps at which its twirls end. They're noted as they're added, so that these
// tests don't rely on the code that finds them.
data Drawing { line: Line, twirl_ends: List<Size> = [] }

fn with_long_music(room: Room) -> Plan { Plan { ..room.plan, bars: 60 } }

const open_floor = with_long_music(first_steps)

fn drawn(from: Line, turns: [Turn]) -> Drawing {
  var drawing = Drawing { line: from }
  for turn in turns {
    tip = drawing.line.tip()
    match turn.move {
      :click(x, y) => steering.press(edit drawing.line, place_for(x, y))
      :flick(across, down, steps) => {
        target = Point { x: tip.x + 1000 * Int(across), y: tip.y + 1000 * Int(down) }
        for _ in 0..=steps % 9 { _ = steering.step_toward(edit drawing.line, target) }
      }
      :stay => {}
    }

    for _ in 0..turn.twirls % 3 {
      twirl.add(edit drawing.line)
      drawing.twirl_ends.push(drawing.line.steps())
    }
  }

  drawing
}

// What a hand does about a loop on its way back.
type Passing = round | other_way_round | skip

// The places from the tip back to a step. The loops are passed in each of these ways in turn.
fn way_back(drawing: Drawing, to: Size, passings: [Passing]) -> List<(Int, Int)> {
  points = drawing.line.points
  var places = List<Point>(), step = drawing.line.steps(), passed = 0
  while step > to {
    if drawing.twirl_ends.has(step) {
      match passings[passed % passings.size] {
        :round => places.extend(points[step - 24..step].reversed())
        :other_way_round => places.extend(points[step - 23..=step])
        :skip => {}
      }

      step -= 24
      passed += 1
    } else {
      step -= 1
      places.push(points[step])
    }
  }

  places.map(place => (place.x, place.y))
}

test "dragging back along any line, as it's shown, rubs all of it out" (
  room: u8,
  turns: [Turn; 6],
) {
  drawing = drawn(Line(with_long_music(sample_rooms[room % 3])), turns)
  var line = copy drawing.line
  drag_through(edit line, way_back(drawing, 0, [:round]))
  expect line.steps() == 0
}

test "dragging back ends the line there, whichever loops it goes round or skips" (
  turns: [Turn; 6],
  passings: [Passing; 5],
) {
  drawing = drawn(straight_line(open_floor, 40), turns)
  var line = copy drawing.line
  drag_through(edit line, way_back(drawing, 10, passings))
  expect line == straight_line(open_floor, 10)
}

test "a line that's folded among its twirls is rubbed out too" {
  corner = Turn { move: :click(0, 0), twirls: 0 }
  turns: List<Turn> = each(
    [
      Turn { ..corner, twirls: 1 },
      Turn { move: :flick(0, 1, 1), twirls: 0 },
      Turn { ..corner, twirls: 2 },
      Turn { move: :stay, twirls: 1 },
    ],
    [corner, Turn { move: :flick(0, 1, 6), twirls: 1 }, Turn { ..corner, twirls: 1 }],
  )

  drawing = drawn(straight_line(open_floor, 40), turns)
  for passings in [[Passing.round; 3], [:round, :round, :skip]] {
    var line = copy drawing.line
    drag_through(edit line, way_back(drawing, 10, passings))
    expect line == straight_line(open_floor, 10)
  }
}

// What's left of a straight line with twirls, after a hand goes back by every fourth of its points.
fn left_by_a_loose_hand(gaps: [(u8, u8)], passings: [Passing], wobbles: [(i8, i8)]) -> Size {
  turns = gaps.map(((steps, twirls)) => Turn { move: :flick(1, 0, steps), twirls })
  drawing = drawn(straight_line(open_floor, 40), turns)
  var places = List<(Int, Int)>()
  for i, (x, y) in way_back(drawing, 10, passings) {
    (across, down) = wobbles[i % wobbles.size]
    if i % 4 == 0 { places.push((x + Int(across), y + Int(down))) }
  }

  var line = copy drawing.line
  drag_through(edit line, places + [(2500, 5500)])
  line.steps()
}

expect left_by_a_loose_hand(
  [(0, 2), (4, 2), (4, 2), (4, 2)],
  [:skip, :other_way_round, :skip],
  [(0, 0), (0, 0), (0, 0), (0, 0), (0, 0), (0, 0), (0, 13)],
) == 0

test "a hand that wobbles and cuts into the loops still rubs a straight line out" (
  gaps: [(u8, u8); 4],
  passings: [Passing; 3],
  wobbles: [(i8, i8); 7],
) {
  expect left_by_a_loose_hand(gaps, passings, wobbles) == 0
}

test "no drag leaves part of a twirl, however it strays from the line" (
  room: u8,
  turns: [Turn; 4],
  passings: [Passing; 3],
  strays: [(i8, i8); 7],
) {
  drawing = drawn(Line(with_long_music(sample_rooms[room % 3])), turns)
  var line = copy drawing.line
  var pointer = line.tip(), kept = line.steps()
  var drag = Drag(pointer)
  for i, (x, y) in way_back(drawing, 0, passings) {
    (across, down) = strays[i / 4 % strays.size]
    place = Point { x: x + 3 * Int(across), y: y + 3 * Int(down) }

    // These moves are too small to both rub out and draw, so none can hide what it left.
    while pointer != place {
      pointer = Point {
        x: place.x.clamp(pointer.x - 20, pointer.x + 20),
        y: place.y.clamp(pointer.y - 20, pointer.y + 20),
      }

      drag.move_to(edit line, pointer)
      kept = min(kept, line.steps())
      expect not drawing.twirl_ends.any(end => end - 24 < kept < end)
    }
  }
}

test "a straight drag that leaves a twirl clear of the line before it keeps it, and draws on" (
  turns: [Turn; 4],
  across: i8,
  down: i8,
) {
  var drawing = drawn(Line(open_floor), turns)
  twirl.add(edit drawing.line)
  drawing.twirl_ends.push(drawing.line.steps())
  (tip, heading) = (drawing.line.tip(), F64(down).atan2(F64(across)))
  ray = List.filled_by(45, i => {
    distance = 600.0 + 100.0 * F64(i)
    (
      tip.x + (distance * heading.cos()).to_int_clamped(-5000, 5000),
      tip.y + (distance * heading.sin()).to_int_clamped(-5000, 5000),
    )
  })

  var line = copy drawing.line
  drag_through(edit line, [ray[44]])
  is_ambiguous = way_back(drawing, 0, [:skip]).any(((x, y)) => {
    ray.any(place => Point { x, y }.distance_squared(Point { x: place.0, y: place.1 }) < 450 * 450)
  })

  if not is_ambiguous and line.plan.has_space_at(Point { x: ray[44].0, y: ray[44].1 }) {
    expect line.points.starts_with(drawing.line.points)
    expect line.steps() >= drawing.line.steps() + 45
  }
}
