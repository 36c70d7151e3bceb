import math { pi }
import random
import ./floor
import ./helpers { cake, clicked, encore, first_steps, long_way, sample_rooms, straight }
import ./notation
import ./steering
import ./twirl

fn pull_from(line: Line, from: (Int, Int), to: (Int, Int)) -> Bend {
  held = hold.under(line, Point { x: from.0, y: from.1 }) else panic("the line isn't there")
  pull(line, held, Point { x: to.0 - from.0, y: to.1 - from.1 })
}

fn Bend.place(self) -> Point { @line.points[@held] }

fn distance(one: Point, other: Point) -> F64 { F64(one.distance_squared(other)).sqrt() }

test "pulling The Long Way's straight line down turns its mud to gold, and moves nothing else" {
  expect straight.steps() == 120 and floor.at_end(straight)[77..80] == [:muddy, :muddy, :muddy]
  bent = pull_from(straight, (5700, 5500), (5700, 8050)).line
  expect bent.steps() == 144 and floor.at_end(bent)[77..80] == [:shining, :shining, :shining]
  expect bent.points[..=8] == straight.points[..=8] and bent.points[80..] == straight.points[56..]
}

test "a steady pull bends a straight line steadily and smoothly" {
  var last = pull(straight, 32, Point { x: 0, y: 0 })
  for y in 5520..=9300 by 20 {
    bend = pull_from(straight, (5700, 5500), (5700, y))
    expect bend.stopped_by is none and distance(bend.place(), Point { x: 5700, y }) <= 120.0
    expect bend.line.steps() - last.line.steps() is 0 | 1
    expect (bend.place().y - last.place().y).abs() <= 150

    // Two steps span this much if the line turns by less than 30 degrees between them.
    points = bend.line.points
    for i in 2..points.size { expect distance(points[i], points[i - 2]) > 193.0 }
    last = bend
  }
}

test "a pull along a straight line changes nothing, until the line has to double back" {
  expect pull_from(straight, (5700, 5500), (6700, 5500)).line == straight
  x = each(1800, 3000, 7600, 8100, 9050, 12_000)
  bend = pull_from(straight, (5700, 5500), (x, 5500))
  expect bend.stopped_by is none and distance(bend.place(), Point { x, y: 5500 }) <= 250.0
}

test "a bend can be pulled shorter again" {
  bent = pull_from(straight, (5700, 5500), (5700, 7900)).line
  eased = pull_from(bent, (5700, 7900), (5700, 6900)).line
  expect 120 < eased.steps() < bent.steps() and eased.tip() == Point { x: 14_500, y: 5500 }
}

test "the music stops a bend, and the line keeps its end" {
  line = clicked(first_steps.plan, [(14_500, 5500), (14_500, 2500), (11_500, 2500)])
  bend = pull_from(line, (5500, 5500), (5500, 9000))
  expect line.steps() == 180 and bend.line.steps() == 192 and bend.stopped_by == Obstacle.music
  expect bend.line.tip() == Point { x: 11_500, y: 2500 }

  // With no music left, it can still be made shorter.
  eased = pull(bend.line, bend.held, Point { x: 0, y: -500 })
  expect eased.line.steps() < 192 and eased.stopped_by is none
}

test "a table stops a bend, even with space beyond it, and so does a wall" {
  line = clicked(cake.plan, [(2500, 2500), (14_500, 2500)])
  bend = pull_from(line, (8500, 2500), (8500, each(3200, 5500, 8500, 90_000)))
  expect 3000 <= bend.place().y <= 3100 and bend.stopped_by == Obstacle.table

  away = pull_from(bend.line, (8500, bend.place().y), (8500, 2000))
  expect (away.place().y - 2000).abs() <= 100 and away.stopped_by is none
  on = pull_from(bend.line, (8500, bend.place().y), (8500, 0))
  expect 1600 <= on.place().y <= 1700 and on.stopped_by == Obstacle.wall
}

test "a held point that's stopped has gone straight, and doesn't slide along the wall" {
  bend = pull_from(straight, (8500, 5500), (11_500, -2300))
  expect distance(bend.place(), Point { x: 10_000, y: 1600 }) <= 100.0
  expect bend.stopped_by == Obstacle.wall
}

test "a line that has slid along a wall or round a table comes away freely" {
  amount = each(300, 450, 700, 1000, 1400)
  by_wall = clicked(first_steps.plan, [(2500, 0), (14_000, 0)])
  by_table = clicked(cake.plan, [(7000, 2000), (8600, 5500), (12_000, 4500)])
  for line in [by_wall, by_table] {
    held = line.points.find_where(point => point.x > 8500) else panic("the line is too short")
    from = line.points[held]
    by = Point { x: 0, y: if line == by_wall { amount } else { -amount } }
    expect not line.plan.has_space_at(Point { x: from.x, y: from.y - by.y.clamp(-100, 100) })
    bend = pull(line, held, by)
    expect bend.stopped_by is none and (bend.place().y - from.y - by.y).abs() <= 250
  }
}

test "where the line goes back over itself, only the way back bends" {
  line = clicked(first_steps.plan, [(14_500, 5500), (8500, 5500)])
  bent = pull_from(line, (11_500, 5500), (11_500, 6500)).line
  expect bent.steps() > 180 and bent.points[..=126] == line.points[..=126]
  expect bent.points[bent.steps() - 6..] == line.points[174..]
}

test "a hairpin can be pulled longer or shorter, or to one side" {
  line = clicked(first_steps.plan, [(10_500, 5500), (6500, 5500)])
  (x, y) = each((11_000, 5500), (11_050, 5500), (9250, 5500), (10_500, 6500), (12_000, 4000))
  bend = pull_from(line, (10_500, 5500), (x, y))
  expect bend.stopped_by is none and distance(bend.place(), Point { x, y }) <= 250.0
}

// Clicks make long legs, which slide along walls and tables. The arrows make a tangle of corners.
fn scribble(edit rng: random.Rng, has_twirls: Bool = false) -> Line {
  var line = Line((sample_rooms + [encore])[rng.below(4)].plan)
  is_tangled = rng.below(3) == 0
  while line.steps() < 100 {
    while has_twirls and rng.below(2) == 0 { twirl.add(edit line) }
    (across, down) = [(1, 0), (-1, 0), (0, 1), (0, -1)][rng.below(4)]
    ahead = Point { x: line.tip().x + 17_000 * across, y: line.tip().y + 17_000 * down }
    for _ in 0..4 { _ = steering.step_toward(edit line, ahead) }
    if not is_tangled {
      steering.press(edit line, Point { x: rng.below(17_000), y: rng.below(11_000) })
    }
  }

  line
}

// How far round a place the line goes in all. Jumping over the place changes that by a whole turn.
fn angle_round(line: Line, center: Point) -> F64 {
  var angle = 0.0
  for i in 1..line.points.size {
    (from, to) = (
      vector_of(line.points[i - 1]) - vector_of(center),
      vector_of(line.points[i]) - vector_of(center),
    )
    angle += from.cross(to).atan2(from.dot(to))
  }

  angle
}

// Whether a line has come to within about a quarter of a tile of this.
fn is_up_against(line: Line, obstacle: Obstacle) -> Bool {
  match obstacle {
    :wall => line.points.any(point => not (1900 < point.x < 15_100 and 1900 < point.y < 9100))
    :table =>
      line.plan.tables.any(center => line.points.any(point => distance(point, center) < 2700.0))
    :music => line.steps_left() <= 3
  }
}

fn check_bends(seed: u32, has_twirls: Bool = false) {
  var rng = random.new(seed)
  var line = scribble(edit rng, has_twirls: has_twirls)
  for reach in [100, 500, 1500, 4000, 9000] {
    held = 1 + rng.below(line.steps() - 1)
    by = Point {
      x: rng.below(2 * reach) - reach,
      y: [0, rng.below(2 * reach) - reach][rng.below(2)],
    }

    bend = pull(line, held, by)
    (wanted, moved) = (vector_of(by), vector_of(bend.place()) - vector_of(line.points[held]))
    if bend.stopped_by is some(obstacle) {
      expect is_up_against(bend.line, obstacle)
      expect wanted.normalize_or_zero().cross(moved).abs() <= 250.0
    } else {
      expect (moved - wanted).length() <= 250.0
    }

    (first, last) = (max(held - 24, 0), max(line.steps() - held - 24, 0))
    expect bend.line.points[..=first] == line.points[..=first]
    expect bend.line.points.reversed()[..=last] == line.points.reversed()[..=last]
    expect notation.parse(line.plan, notation.write(bend.line)) == bend.line
    for center in line.plan.tables {
      expect (angle_round(bend.line, center) - angle_round(line, center)).abs() < pi
    }

    line = bend.line
  }
}

test "bend after bend, a line follows the pull or says why not, and keeps its rules" (seed: u32) {
  check_bends(seed)
}

test "a line with twirls bends like any other" (seed: u32) { check_bends(seed, has_twirls: true) }

test "a twirl that's outside the stretch stays just as it was" {
  var line = clicked(long_way.plan, [(10_500, 5500)])
  twirl.add(edit line)
  bent = pull_from(line, (5700, 5500), (5700, 7900)).line
  expect bent.steps() > line.steps() and twirl.ends_at(bent, bent.steps())
}

test "a fold that's held back by a wall isn't blamed on the music, which would run out later" {
  check_bends(2_328_823_654)
}

test "a small pull makes a small change, even to a tangle" (seed: u32, across: i8, down: i8) {
  var rng = random.new(seed)
  line = scribble(edit rng)
  by = Point { x: Int(across) / 2, y: Int(down) / 2 }
  bent = pull(line, 1 + rng.below(line.steps() - 1), by).line
  expect (bent.steps() - line.steps()).abs() <= 2

  // A new point may fall halfway between two old ones.
  limit = 55.0 + 3.0 * vector_of(by).length()
  expect bent.points.all(point => line.points.any(other => distance(point, other) <= limit))
}
