// Control points that several modules' tests share. All of them run counterclockwise.

import math { tau }
import random
import ./plane { Point }

pub fn point(x: F64, y: F64) -> Point { Point { x, y } }

// The first point is on the x axis.
pub fn ellipse(half_width: F64, half_height: F64, count: Size) -> List<Point> {
  List.filled_by(count, i => {
    angle = tau * F64(i) / F64(count)
    point(half_width * angle.cos(), half_height * angle.sin())
  })
}

// Each edge gets `per_edge` points, starting at its corner, so that its middle stays straight.
pub fn polygon(corners: [Point], per_edge: Size) -> List<Point> {
  var points = List<Point>()
  for i, corner in corners {
    edge = corners[(i + 1) % corners.size] - corner
    for j in 0..per_edge { points.push(corner + edge * (F64(j) / F64(per_edge))) }
  }

  points
}

// A lumpy part with unevenly spaced points, between 12 and 28 from the origin. It's often concave.
pub fn blob(seed: u32) -> List<Point> {
  var rng = random.new(seed)
  count = rng.between(6, 14)
  List.filled_by(count, i => {
    angle = tau * (F64(i) + 0.6 * rng.float()) / F64(count)
    point(angle.cos(), angle.sin()) * (12.0 + 16.0 * rng.float())
  })
}
