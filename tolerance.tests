// Tests that a point which almost repeats its neighbor is left out, and changes no answer.

import math { tau }
import random
import ./grasp { Gripper, Outline, Point, Stall, refine }
import ./shapes { blob, point }

// It's 80 wide and 80 high, and 5.1 degrees too steep for `pads` to hold.
const wedge: List<Point> = [
  point(40.0, 0.0),
  point(32.0, 20.0),
  point(28.0, 30.0),
  point(24.0, 40.0),
  point(20.0, 50.0),
  point(16.0, 60.0),
  point(8.0, 80.0),
  point(-8.0, 80.0),
  point(-16.0, 60.0),
  point(-20.0, 50.0),
  point(-24.0, 40.0),
  point(-28.0, 30.0),
  point(-32.0, 20.0),
  point(-40.0, 0.0),
]

const pads = Gripper { friction: 0.3, min_opening: 40.0, max_opening: 56.0 }

// Returns the wedge with one more point after (24, 40).
fn wedge_with(extra: Point) -> List<Point> { wedge[..4] + [extra] + wedge[4..] }

// `unit` is the length of the outline's unit, in the wedge's.
fn expect_wedge_stalls(outline: Outline, unit: F64 = 1.0) {
  first = outline.nearest(point(22.0, 45.0) / unit)
  second = outline.nearest(point(-22.0, 45.0) / unit)
  gripper = Gripper {
    ..pads,
    min_opening: pads.min_opening / unit,
    max_opening: pads.max_opening / unit,
  }

  expect refine(outline, first, second, gripper) fails Stall { limit: :friction_cone, .. }
  _ = refine(outline, first, second, gripper) catch Stall(stall) {
    expect stall.nearest.margin.to_degrees().to_fixed(2) == "-5.10"
  }
}

test "the wedge is too steep to hold" { expect_wedge_stalls(Outline(wedge)) }

test "a point that almost repeats its neighbor gives no kink to grip" {
  outline = Outline(wedge_with(each(point(24.000001, 40.0), point(24.0, 40.000001))))
  expect_wedge_stalls(outline)
  expect outline.points == wedge
}

test "nor does it in meters" {
  outline = Outline(wedge_with(point(24.000001, 40.0)).map(p => p / 1000.0))
  expect_wedge_stalls(outline, unit: 1000.0)
  expect outline.segment_count() == 14
}

test "a last point that just overshoots the first isn't a spike" {
  outline = Outline(wedge[3..] + wedge[..3] + [point(23.999998, 40.000005)])
  expect outline.segment_count() == 14 and outline.points[0] == point(24.0, 40.0)
  expect_wedge_stalls(outline)
}

// Gives any point up to two near repeats, and may end with some of the first. Each is off in any
// direction, by anything from `slip` down to rounding.
fn redrawn(points: [Point], slip: F64, seed: u32) -> List<Point> {
  var rng = random.new(seed), drawn = List<Point>()
  for i in 0..=points.size {
    if i < points.size { drawn.push(points[i]) }
    for _ in 0..rng.below(3) {
      angle = tau * rng.float()
      miss = point(angle.cos(), angle.sin()) * (slip * F64(0.1).powi(rng.below(10)))
      drawn.push(points[i % points.size] + miss)
    }
  }

  drawn
}

test "slips in the sixth decimal never change an outline, whatever its unit and place" (seed: u32) {
  scale = each(1e-290, 0.001, 1.0, 1e290)
  shift = point(each(0.0, 1e5), 0.0)
  for part in [copy wedge, blob(seed), blob(seed).reversed()] {
    points = part.map(p => (p + shift) * scale)
    expect Outline(redrawn(points, slip: 9e-6 * scale, seed)) == Outline(points)
  }
}
