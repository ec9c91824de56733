// Plain geometry of straight lines and convex polygons.

import ./plane { Point }

pub fn between(a: Point, b: Point, share: F64) -> Point { a + (b - a) * share }

// Returns the share of the way from `a` to `b` at which a straight line is nearest to the origin.
pub fn share_nearest_origin(a: Point, b: Point) -> F64 {
  share = -a.dot((b - a).unit()) / (b - a).length()

  // The share is NaN if the ends are the same.
  if share > 0.0 { min(share, 1.0) } else { 0.0 }
}

// Returns the share of the way from `a` to `b` at which a vector first has this length, if it does.
pub fn share_at_length(a: Point, b: Point, length: F64) -> F64? {
  way = (b - a).unit()
  aside = a.cross(way).abs()

  // The squares could overflow, so this takes the roots first.
  ahead = (length - aside).sqrt() * (length + aside).sqrt()
  share = ((if a.length() < length { ahead } else { -ahead }) - a.dot(way)) / (b - a).length()
  if 0.0 <= share <= 1.0 { share } else { none }
}

// Returns the part of a convex polygon where `slack`, which must be linear, is at least 0.
pub fn clipped(polygon: [Point], slack: fn(Point) -> F64) -> List<Point> {
  var kept = List<Point>()
  for i, a in polygon {
    b = polygon[(i + 1) % polygon.size]
    (at_a, at_b) = (slack(a), slack(b))
    if at_a >= 0.0 { kept.push(a) }
    if (at_a >= 0.0) != (at_b >= 0.0) { kept.push(between(a, b, at_a / (at_a - at_b))) }
  }

  kept
}
