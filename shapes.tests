// Shapes that several modules' tests share, and ways to draw and sample them. All of the shapes run
// counterclockwise.

import math { tau }
import random
import ./outline { Contact, Outline, Position }
import ./plane { Point }

pub fn point(x: F64, y: F64) -> Point { Point { x, y } }

// The position that is this fraction of the way along a segment.
pub fn on(segment: Int, fraction: F64) -> Position { Position { segment, fraction } }

// A coordinate on a grid that is small enough for generated points to repeat and to line up.
pub type Cell = Int where 0 <= it <= 6

// The first point is on the x axis.
pub fn ellipse(half_width: F64, half_height: F64, count: Size) -> List<Point> {
  List.filled_by(count, i => {
    angle = tau * F64(i) / F64(count)
    point(half_width * angle.cos(), half_height * angle.sin())
  })
}

// Each edge gets `per_edge` points, starting at its corner, so that its middle stays straight.
pub fn polygon(corners: [Point], per_edge: Size) -> List<Point> {
  var points = List<Point>()
  for i, corner in corners {
    edge = corners[(i + 1) % corners.size] - corner
    for j in 0..per_edge { points.push(corner + edge * (F64(j) / F64(per_edge))) }
  }

  points
}

// A lumpy part with unevenly spaced points, between 12 and 28 from the origin. It's often concave.
pub fn blob(seed: u32) -> List<Point> {
  var rng = random.new(seed)
  count = rng.between(6, 14)
  List.filled_by(count, i => {
    angle = tau * (F64(i) + 0.6 * rng.float()) / F64(count)
    point(angle.cos(), angle.sin()) * (12.0 + 16.0 * rng.float())
  })
}

// A block 40 wide and 60 high, with a notch of this width that goes 50 down from its top.
pub fn notched(width: F64) -> List<Point> {
  (left, right) = (20.0 - width / 2.0, 20.0 + width / 2.0)
  [
    point(0.0, 0.0),
    point(40.0, 0.0),
    point(40.0, 60.0),
    point(right, 60.0),
    point(right, 10.0),
    point(left, 10.0),
    point(left, 60.0),
    point(0.0, 60.0),
  ]
}

// A U that is 40 wide and 60 high, with walls of this thickness.
pub fn channel(wall: F64) -> List<Point> {
  [
    point(0.0, 0.0),
    point(40.0, 0.0),
    point(40.0, 60.0),
    point(40.0 - wall, 60.0),
    point(40.0 - wall, wall),
    point(wall, wall),
    point(wall, 60.0),
    point(0.0, 60.0),
  ]
}

// An L that is 100 wide and 60 high, with walls of this thickness.
pub fn bracket(wall: F64) -> List<Point> {
  [
    point(0.0, 0.0),
    point(100.0, 0.0),
    point(100.0, wall),
    point(wall, wall),
    point(wall, 60.0),
    point(0.0, 60.0),
  ]
}

// Each edge keeps its corner, and gets up to three more points. Some of them have a twin that is as
// little as a billionth of the edge away.
pub fn scattered(corners: [Point], seed: u32) -> List<Point> {
  var rng = random.new(seed), points = List<Point>()
  for i, corner in corners {
    var fractions: List<F64> = [0.0]
    for _ in 0..rng.below(4) { fractions.push(F64(rng.between(1, 98)) / 100.0) }
    for fraction in copy fractions {
      if rng.below(4) == 0 { fractions.push(fraction + F64(0.1).powi(rng.between(3, 9))) }
    }

    edge = corners[(i + 1) % corners.size] - corner
    for fraction in fractions.sorted_by(fraction => fraction) {
      points.push(corner + edge * fraction)
    }
  }

  points
}

pub fn samples(outline: Outline, per_segment: Size) -> List<Contact> {
  List.filled_by(outline.segment_count() * per_segment, i => {
    outline.contact(on(i / per_segment, F64(i % per_segment) / F64(per_segment)))
  })
}

pub fn is_inside(corners: [Point], probe: Point) -> Bool { turns_round(corners, probe) % 2 != 0 }

// Counts the edges that a ray to the right of `probe` crosses upward, less those that go down.
pub fn turns_round(corners: [Point], probe: Point) -> Int {
  var turns = 0
  for i, a in corners {
    b = corners[(i + 1) % corners.size]
    if (a.y > probe.y) == (b.y > probe.y) { continue }
    if probe.x < a.x + (b.x - a.x) * (probe.y - a.y) / (b.y - a.y) {
      turns += if b.y > a.y { 1 } else { -1 }
    }
  }

  turns
}

// An oval with two of its points listed in each other's place.
pub fn tangled(seed: u32) -> List<Point> {
  var rng = random.new(seed), points = ellipse(30.0, 20.0, rng.between(8, 24))
  first = rng.below(points.size - 3)
  points.swap(first, first + rng.between(1, 3))
  points
}

pub const plate = [point(0.0, 0.0), point(80.0, 0.0), point(80.0, 30.0), point(0.0, 30.0)]

// Its top is one curved side, from (40, 20) over (20, 30) to (0, 20). The other three are straight.
pub fn tab() -> Outline {
  points = [
    point(0.0, 0.0),
    point(40.0, 0.0),
    point(40.0, 20.0),
    point(20.0, 30.0),
    point(0.0, 20.0),
  ]
  Outline(points, corners: [0, 1, 2, 4])
}

// Returns the outline that has a corner at every point.
pub fn sharp(points: [Point]) -> Outline {
  Outline(points, corners: List.filled_by(points.size, i => i))
}

pub const hex_nut = [
  point(20.0, 0.0),
  point(10.0, 17.32),
  point(-10.0, 17.32),
  point(-20.0, 0.0),
  point(-10.0, -17.32),
  point(10.0, -17.32),
]

pub const angle_bracket = [
  point(0.0, 0.0),
  point(70.0, 0.0),
  point(70.0, 20.0),
  point(20.0, 20.0),
  point(20.0, 60.0),
  point(0.0, 60.0),
]

// Turns, moves and scales a part at random.
pub fn displaced(points: [Point], scale: F64, edit rng: random.Rng) -> List<Point> {
  angle = tau * rng.float()
  way = point(angle.cos(), angle.sin())
  shift = point(rng.float() - 0.5, rng.float() - 0.5) * [0.0, 100.0, 1e5][rng.below(3)]
  points.map(p => (way * p.x + way.turned_left() * p.y + shift) * scale)
}

// Does the same, and sometimes lists it the other way round.
pub fn anywhere(points: [Point], scale: F64, edit rng: random.Rng) -> List<Point> {
  placed = displaced(points, scale, edit rng)
  if rng.below(2) == 0 { placed.reversed() } else { placed }
}

// A plate whose window is joined to its left end by a cut of no width, the segments 4 and 10.
pub const windowed = [
  point(0.0, 0.0),
  point(80.0, 0.0),
  point(80.0, 30.0),
  point(0.0, 30.0),
  point(0.0, 15.0),
  point(20.0, 15.0),
  point(20.0, 20.0),
  point(60.0, 20.0),
  point(60.0, 10.0),
  point(20.0, 10.0),
  point(20.0, 15.0),
  point(0.0, 15.0),
]

// The plate, with near repeats of its second point and of its first.
pub const redrawn_plate = [
  point(0.0, 0.0),
  point(80.0, 0.0),
  point(80.000001, 0.0),
  point(80.0, 30.0),
  point(0.0, 30.0),
  point(0.0, 0.000001),
]

// Its sides are 4, 5 and 3 long.
pub const right_triangle = [point(0.0, 0.0), point(4.0, 0.0), point(0.0, 3.0)]

pub const equilateral = [point(0.0, 0.0), point(50.0, 0.0), point(25.0, 43.3)]
