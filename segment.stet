// One piece of an outline: the cubic curve or the straight line from one control point to the next.

import extra/dual
import ./plane { Point, Vector }

// A fraction runs from 0 at `start` to 1 at `start + chord`. The velocities at those two ends are
// derivatives with respect to it.
pub type Segment {
  pub readonly start: Point,
  pub readonly chord: Point,
  pub readonly is_straight: Bool,
  leaving: Point,
  arriving: Point,
}

// Returns the piece from `start` to `end` of the centripetal Catmull-Rom spline through these four
// points. Unlike the uniform spline, it has no loop or cusp, however unevenly they are spaced.
pub fn Segment.new(before: Point, start: Point, end: Point, after: Point) -> Segment {
  chord = end - start
  leaving = end_velocity(chord, start - before)
  arriving = end_velocity(chord, after - end)
  Segment { start, chord, is_straight: false, leaving, arriving }
}

// Returns this piece with corners at either end. It meets one as if its chord went straight on.
pub fn Segment.with_corners(self, at_start: Bool, at_end: Bool) -> Segment {
  Segment {
    ..self,
    is_straight: at_start and at_end,
    leaving: if at_start { @chord } else { @leaving },
    arriving: if at_end { @chord } else { @arriving },
  }
}

// Returns a segment's velocity at the end where its chord meets a neighbor's. It bisects their
// directions, so both segments have the same normal there.
fn end_velocity(chord: Point, neighbor: Point) -> Point {
  own_span = chord.length().sqrt()
  neighbor_span = neighbor.length().sqrt()
  (chord.unit() + neighbor.unit()) * (chord.length() * (neighbor_span / (own_span + neighbor_span)))
}

// This and `velocity` are inline so that a caller's loop tests for a straight segment only once.
pub inline fn Segment.point<T: Float>(self, fraction: T) -> Vector<T> {
  // The cubic is this same line, but its rounding would tilt the normal a little.
  if @is_straight { return lift<T>(@start) + lift<T>(@chord) * fraction }

  rest = 1.0 - fraction
  offset = lift<T>(@chord) * (fraction * fraction * (1.0 + 2.0 * rest))
    + lift<T>(@leaving) * (fraction * rest * rest)
    - lift<T>(@arriving) * (fraction * fraction * rest)

  lift<T>(@start) + offset
}

pub inline fn Segment.velocity<T: Float>(self, fraction: T) -> Vector<T> {
  Vector {
    x: dual.derivative(t => @point(t).x, fraction),
    y: dual.derivative(t => @point(t).y, fraction),
  }
}

// Returns the area that a ray from `pivot` sweeps as it follows the segment, with counterclockwise
// positive. It's in squares of side `scale`, so that it neither overflows nor underflows.
pub fn Segment.swept_area(self, pivot: Point, scale: F64) -> F64 {
  if @is_straight {
    return ((@start - pivot) / scale).cross(@chord / scale) / 2.0
  }

  // Gauss's three-point rule is exact here, since the integrand's degree is at most five.
  spread = F64(0.15).sqrt()
  var area = 0.0
  for (fraction, weight) in [(0.5 - spread, 5.0), (0.5, 8.0), (0.5 + spread, 5.0)] {
    ray = (@point(fraction) - pivot) / scale
    area += ray.cross(@velocity(fraction) / scale) / 2.0 * (weight / 18.0)
  }

  area
}

// Returns the angle through which a ray from `pivot` turns as it follows the segment, with
// counterclockwise positive. A piece that is no larger than `detail` is taken to be straight.
pub fn Segment.swept_angle(self, pivot: Point, detail: F64) -> F64 {
  var angle = 0.0, done = 0, span = ticks
  while done < ticks {
    // Without this, `stet add` tells users that the loop may not end.
    invariant 0 <= done and 0 <= span <= ticks - done and (span > 0 or done == ticks)
    decreases (ticks - done, span)

    // A piece that can't reach the pivot can't go round it, so it sweeps what its chord does.
    piece = @between(F64(done) / F64(ticks), F64(done + span) / F64(ticks))
    if span > 1 and piece.reach() > detail and piece.least_distance(pivot) <= 0.0 {
      span /= 2
    } else {
      angle += pivot.angle_along(piece.start, piece.start + piece.chord)
      done += span
      span = min(2 * span, ticks - done)
    }
  }

  angle
}

// Says whether the segment meets a straight line that is `length` long, short of its far end. The
// line runs from `start` along the unit vector `way`. A miss by no more than `detail` may count.
pub fn Segment.meets(self, start: Point, way: Point, length: F64, detail: F64) -> Bool {
  var done = 0, span = ticks
  while done < ticks {
    invariant 0 <= done and 0 <= span <= ticks - done and (span > 0 or done == ticks)
    decreases (ticks - done, span)

    piece = @between(F64(done) / F64(ticks), F64(done + span) / F64(ticks))
    (least_ahead, most_ahead) = piece.extent(start, way)
    (least_aside, most_aside) = piece.extent(start, way.turned_left())
    if most_ahead < 0.0 or least_ahead >= length or most_aside < -detail or least_aside > detail {
      done += span
      span = min(2 * span, ticks - done)
    } else if span > 1 and piece.reach() > detail {
      span /= 2
    } else {
      return true
    }
  }

  false
}

// Returns limits on how far along `way` the segment is from `origin`. They're those of its Bezier
// control points, which enclose it.
fn Segment.extent(self, origin: Point, way: Point) -> (F64, F64) {
  first = (@start - origin).dot(way)
  last = first + @chord.dot(way)
  (second, third) = (first + @leaving.dot(way) / 3.0, last - @arriving.dot(way) / 3.0)
  (min(min(first, second), min(third, last)), max(max(first, second), max(third, last)))
}

// A fraction near 1 can't be split any finer than into this many parts.
const ticks = 1 << 53

fn Segment.between(self, low: F64, high: F64) -> Segment {
  Segment {
    start: @point(low),
    chord: @point(high) - @point(low),
    is_straight: @is_straight,
    leaving: @velocity(low) * (high - low),
    arriving: @velocity(high) * (high - low),
  }
}

// Says whether this chord's ends are on opposite sides of the other's line, by more than `slack`.
pub fn Segment.straddles(self, other: Segment, slack: F64) -> Bool {
  along = other.chord.unit()
  (a, b) = (along.cross(@start - other.start), along.cross(@start + @chord - other.start))
  min(a, b) < -slack and max(a, b) > slack
}

// Returns a distance from its start that the segment stays within. That's under twice its chord.
fn Segment.reach(self) -> F64 {
  // Each velocity's weight in `point` is at most 4/27.
  @chord.length() + (@leaving.length() + @arriving.length()) * (4.0 / 27.0)
}

// Returns a distance that no point of the segment is nearer to `target` than.
pub fn Segment.least_distance(self, target: Point) -> F64 { (target - @start).length() - @reach() }

pub fn Segment.distance(self, fraction: F64, target: Point) -> F64 {
  (@point(fraction) - target).length()
}

// Returns the fraction at which the segment is nearest to `target`.
pub fn Segment.nearest_fraction(self, target: Point) -> F64 {
  claim 0.0 <= result <= 1.0

  // The distance can dip more than once, so this samples the whole segment before it closes in.
  var best = 0.0, spacing = 1.0 / 16.0
  for i in 1..=16 { best = @nearer(best, F64(i) * spacing, target) }

  // These halvings bring the spacing below 1e-9.
  for _ in 0..26 {
    invariant 0.0 <= best <= 1.0 and 0.0 <= spacing <= 1.0

    spacing /= 2.0
    neighbor = @nearer(max(best - spacing, 0.0), min(best + spacing, 1.0), target)
    best = @nearer(best, neighbor, target)
  }

  best
}

fn Segment.nearer(self, a: F64, b: F64, target: Point) -> F64 {
  if @distance(b, target) < @distance(a, target) { b } else { a }
}

// Returns a point as a constant of type T, whose derivatives are all zero.
fn lift<T: Float>(point: Point) -> Vector<T> { Vector { x: T(point.x), y: T(point.y) } }
