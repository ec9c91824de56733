type Coordinate = Int where -50 <= it <= 50

// The spline as textbooks define it, by Barry and Goldman's repeated interpolation.
fn textbook_point(points: [Point; 4], fraction: F64) -> Point {
  var knots = [0.0; 4]
  for i in 1..4 {
    knots[i] = knots[i - 1] + (points[i] - points[i - 1]).length().sqrt()
  }

  time = knots[1] + fraction * (knots[2] - knots[1])
  a = List.filled_by(3, i => blend(points[i], points[i + 1], knots[i], knots[i + 1], time))
  b = List.filled_by(2, i => blend(a[i], a[i + 1], knots[i], knots[i + 2], time))
  blend(b[0], b[1], knots[1], knots[2], time)
}

fn blend(a: Point, b: Point, a_time: F64, b_time: F64, time: F64) -> Point {
  (a * (b_time - time) + b * (time - a_time)) / (b_time - a_time)
}

// Each point is nudged by a different amount, so that no two are the same.
fn points_at(corners: [(Coordinate, Coordinate); 4]) -> [Point; 4] {
  var points = [Point { x: 0.0, y: 0.0 }; 4]
  for i, (x, y) in corners { points[i] = Point { x: F64(x) + F64(i) / 8.0, y: F64(y) } }
  points
}

test "points and velocities match the textbook spline" (corners: [(Coordinate, Coordinate); 4]) {
  points = points_at(corners)
  segment = Segment(points[0], points[1], points[2], points[3])
  for fraction in [0.0, 0.2, 0.5, 0.9, 1.0] {
    expect (segment.point(fraction) - textbook_point(points, fraction)).length() < 1e-10

    change = textbook_point(points, fraction + 1e-5) - textbook_point(points, fraction - 1e-5)
    expect (segment.velocity(fraction) - change / 2e-5).length() < 1e-5
  }
}

test "at a corner, a segment curves as if its chord went straight on" (
  corners: [(Coordinate, Coordinate); 4],
) {
  [before, start, end, after] = points_at(corners)
  smooth = Segment(before, start, end, after)
  (behind, beyond) = (start - (end - start), end + (end - start))
  for (segment, points) in [
    (smooth.with_corners(at_start: true, at_end: false), [behind, start, end, after]),
    (smooth.with_corners(at_start: false, at_end: true), [before, start, end, beyond]),
    (smooth.with_corners(at_start: true, at_end: true), [behind, start, end, beyond]),
  ] {
    for fraction in [0.0, 0.2, 0.5, 0.9, 1.0] {
      expect (segment.point(fraction) - textbook_point(points, fraction)).length() < 1e-10
    }
  }
}

test "no point of a segment is nearer than its least distance" (
  corners: [(Coordinate, Coordinate); 4],
) {
  points = points_at(corners)
  segment = Segment(points[0], points[1], points[2], points[3])
  for i in 0..=20 {
    expect segment.least_distance(segment.point(F64(i) / 20.0)) <= 0.0
  }
}

test "the swept area is that of a fine fan of triangles" {
  pivot = Point { x: 1.0, y: -2.0 }
  segment = Segment(
    Point { x: 0.0, y: 0.0 },
    Point { x: 9.0, y: 1.0 },
    Point { x: 7.0, y: 8.0 },
    Point { x: 6.0, y: 7.0 },
  ).with_corners(at_start: each(false, true), at_end: each(false, true))

  rays = List.filled_by(1001, i => segment.point(F64(i) / 1000.0) - pivot)
  var fan = 0.0
  for i in 0..1000 { fan += rays[i].cross(rays[i + 1]) / 2.0 }

  expect segment.swept_area(pivot, 1.0).is_near(fan, 1e-4)
  expect segment.swept_area(pivot, 10.0).is_near(fan / 100.0, 1e-6)
}
