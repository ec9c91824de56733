// Tests that a point which almost repeats its neighbor is left out, and changes no answer.

import math { tau }
import random
import ./grasp { Gripper, Outline, OutlineError, Point, Position, Stall, refine }
import ./helpers { pads, stall_of }
import ./shapes { Cell, blob, on, point, right_triangle }

// It's 80 wide and 80 high, and 5.1 degrees too steep for `narrow_stroke_pads` to hold.
const trapezoid: List<Point> = [
  point(40.0, 0.0),
  point(32.0, 20.0),
  point(28.0, 30.0),
  point(24.0, 40.0),
  point(20.0, 50.0),
  point(16.0, 60.0),
  point(8.0, 80.0),
  point(-8.0, 80.0),
  point(-16.0, 60.0),
  point(-20.0, 50.0),
  point(-24.0, 40.0),
  point(-28.0, 30.0),
  point(-32.0, 20.0),
  point(-40.0, 0.0),
]

const narrow_stroke_pads = Gripper { ..pads, min_opening: 40.0, max_opening: 56.0 }

// Returns the trapezoid with one more point after (24, 40).
fn trapezoid_with(extra: Point) -> List<Point> { trapezoid[..4] + [extra] + trapezoid[4..] }

// `unit` is the length of the outline's unit, in the trapezoid's.
fn expect_trapezoid_stalls(outline: Outline, unit: F64 = 1.0) {
  first = outline.nearest(point(22.0, 45.0) / unit)
  second = outline.nearest(point(-22.0, 45.0) / unit)
  gripper = Gripper {
    ..narrow_stroke_pads,
    min_opening: narrow_stroke_pads.min_opening / unit,
    max_opening: narrow_stroke_pads.max_opening / unit,
  }

  stall = stall_of(outline, first, second, gripper)
  expect stall.limit == :friction_cone and stall.nearest.margin.to_degrees().to_fixed(2) == "-5.10"
}

test "a steep trapezoid with no near repeats stalls at the cone" {
  expect_trapezoid_stalls(Outline(trapezoid))
}

test "a point that almost repeats its neighbor gives no kink to grip" {
  outline = Outline(trapezoid_with(each(point(24.000001, 40.0), point(24.0, 40.000001))))
  expect_trapezoid_stalls(outline)
  expect outline.points == trapezoid
}

test "a near repeat gives no kink to grip when the part is in meters" {
  outline = Outline(trapezoid_with(point(24.000001, 40.0)).map(p => p / 1000.0))
  expect_trapezoid_stalls(outline, unit: 1000.0)
  expect outline.segment_count() == 14
}

test "a last point that just overshoots the first isn't a spike" {
  outline = Outline(trapezoid[3..] + trapezoid[..3] + [point(23.999998, 40.000005)])
  expect outline.segment_count() == 14 and outline.points[0] == point(24.0, 40.0)
  expect_trapezoid_stalls(outline)
}

test "a tolerance of 0 keeps a near repeat" {
  points = trapezoid_with(each(point(24.000001, 40.0), point(24.0, 40.000001)))
  expect Outline(points, tolerance: each(0.0, -0.0)).points == points
}

test "a slip that is larger than the default tolerance needs one from the caller" {
  points = trapezoid_with(point(24.004, 40.0))
  expect Outline(points).segment_count() == 15

  outline = Outline(points, tolerance: 0.01)
  expect outline.segment_count() == 14
  expect_trapezoid_stalls(outline)
}

test "the default tolerance is a millionth of the larger span, wherever the part is" {
  // This part is 80 by 20, so its default is 0.00008.
  (slip, count) = each((0.00008, 4), (F64(0.00008).nextafter(1.0), 5))
  (left, way) = (each(-40.0, 1000.0), each(1.0, -1.0))
  points = [(left, 0.0), (left, slip), (left + 30.0, 20.0), (left + 80.0, 5.0), (left + 50.0, 1.0)]
  is_upright = each(false, true)
  outline =
    Outline(points.map(((x, y)) => way * if is_upright { point(y, x) } else { point(x, y) }))
  expect outline.segment_count() == count
}

test "a point is measured from the last one kept, and then the last ones from the first" {
  bottom = [0.0, 0.25, 0.5, 0.75, 1.0, 1.25, 1.5, 10.0].map(x => point(x, 0.0))
  rest = [point(10.0, 10.0), point(0.0, 10.0), point(0.0, 0.5), point(0.0, 0.25)]
  expect Outline(bottom + rest, tolerance: 0.5).points == [
    point(0.0, 0.0),
    point(0.75, 0.0),
    point(1.5, 0.0),
    point(10.0, 0.0),
    point(10.0, 10.0),
    point(0.0, 10.0),
  ]
}

test "an outline is rejected if its tolerance leaves fewer than three points" {
  expect Outline(right_triangle, tolerance: 2.9).segment_count() == 3
  expect Outline(right_triangle, tolerance: each(3.0, F64.max_value())) fails :too_few_points
}

test "a bad tolerance is rejected, after too few points or one that isn't finite" {
  [a, b, c] = right_triangle
  tolerance = each(-1.0, -5e-324, F64.infinity(), -F64.infinity(), F64.nan())
  expect Outline(right_triangle, tolerance) fails :bad_tolerance
  expect Outline([a, b], tolerance) fails :too_few_points
  expect Outline([a, point(F64.nan(), 0.0), c], tolerance) fails :not_finite(1)

  // Which points are repeats, and how large the rest are, depends on the tolerance.
  expect Outline([a, b, b], tolerance) fails :bad_tolerance
  expect Outline(right_triangle.map(corner => corner * 4e307), tolerance) fails :bad_tolerance
  _ = Outline(right_triangle, tolerance) catch e {
    expect "{e}" == "the tolerance must be finite and at least 0"
  }
}

test "an outline whose width or height overflows is still too large" {
  edge = each(1e308, F64.max_value())
  points = each(
    [point(-edge, 0.0), point(edge, 0.0), point(0.0, 1.0)],
    [point(0.0, -edge), point(0.0, edge), point(edge, 0.0)],
  )

  expect Outline(points, tolerance: each(none, 0.0, 1.0)) fails :too_large
}

test "only the kept points decide whether an outline is too large" {
  sliver = [point(0.0, 0.0), point(1e308, 0.0), point(0.0, 1e300)]
  expect Outline(sliver, tolerance: 0.0) fails :too_large
  expect Outline(sliver) fails :too_few_points
}

test "starting contacts that are within the tolerance aren't the same point" {
  outline = Outline(trapezoid, tolerance: 5.0)
  expect outline.points == trapezoid

  (first, second) = (on(3, 0.5), on(3, 0.6))
  expect (outline.contact(first).point - outline.contact(second).point).length().is_near(1.08, 0.01)
  expect refine(outline, first, second, narrow_stroke_pads) fails Stall { .. }
}

// Gives any point up to two near repeats, and may end with some of the first. Each is off in any
// direction, by anything from `slip` down to rounding.
fn redrawn(points: [Point], slip: F64, seed: u32) -> List<Point> {
  var rng = random.new(seed), drawn = List<Point>()
  for i in 0..=points.size {
    if i < points.size { drawn.push(points[i]) }
    for _ in 0..rng.below(3) {
      angle = tau * rng.float()
      miss = point(angle.cos(), angle.sin()) * (slip * F64(0.1).powi(rng.below(10)))
      drawn.push(points[i % points.size] + miss)
    }
  }

  drawn
}

test "slips in the sixth decimal never change an outline, whatever its unit and place" (seed: u32) {
  scale = each(1e-290, 0.001, 1.0, 1e290)
  shift = point(each(0.0, 1e5), 0.0)
  for part in [copy trapezoid, blob(seed), blob(seed).reversed()] {
    points = part.map(p => (p + shift) * scale)
    expect Outline(redrawn(points, slip: 9e-6 * scale, seed)) == Outline(points)
  }
}

// Follows the rule in whole numbers, which are exact, so that ties are tested too.
fn kept_cells(cells: [(Cell, Cell)], tolerance: Int) -> List<(Cell, Cell)> {
  var kept = List<(Cell, Cell)>()
  for cell in cells {
    if kept.is_empty() or not is_within(cell, kept[kept.size - 1], tolerance) { kept.push(cell) }
  }

  last = kept.find_last_where(cell => not is_within(cell, cells[0], tolerance)) else 0
  kept.first_items(last + 1)
}

fn is_within(a: (Cell, Cell), b: (Cell, Cell), length: Int) -> Bool {
  (a.0 - b.0).pow(2) + (a.1 - b.1).pow(2) <= length * length
}

type Answer = made(Outline) | rejected(OutlineError)

fn answer_for(cells: [(Cell, Cell)], tolerance: F64?) -> Answer {
  points = cells.map(((x, y)) => point(F64(x), F64(y)))
  :made(Outline(points, tolerance) catch e { return :rejected(e) })
}

test "any points get the outline, or the rejection, that the kept ones alone would" (
  cells: [(Cell, Cell)],
) {
  for tolerance in 0..=5 {
    kept = kept_cells(cells, tolerance)
    answer = answer_for(cells, F64(tolerance))
    expect answer == answer_for(kept, 0.0) and answer == answer_for(kept, none)

    // However many points are left out in a row, the outline never drifts away from them.
    if answer is :made(outline) {
      for (x, y) in cells {
        expect outline.points.any(p => (p - point(F64(x), F64(y))).length() <= 2.0 * F64(tolerance))
      }
    }
  }
}
