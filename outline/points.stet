// Thins the control points, so that no near repeat is left, and keeps track of their corners.

part of outline

fn corner_flags(corners: [Int], points: [Point]) -> List<Bool> {
  require corners.all(corner => 0 <= corner < points.size)

  claim result.size == points.size and every i in 0..points.size { result[i] == corners.has(i) }

  var is_marked = List.filled(points.size, false)
  for corner in corners { is_marked[corner] = true }

  is_marked
}

// Returns a millionth of the larger of the points' width and height.
fn default_tolerance(points: [Point]) -> F64 {
  claim if points.all(point => point.is_finite()) { 0.0 <= result < F64.infinity() }

  var low = points.first() else return 0.0
  var high = low
  for point in points {
    invariant if points.all(each => each.is_finite()) {
      low.is_finite() and high.is_finite() and low.x <= high.x and low.y <= high.y
    }

    low = Point { x: min(low.x, point.x), y: min(low.y, point.y) }
    high = Point { x: max(high.x, point.x), y: max(high.y, point.y) }
  }

  // A whole span can overflow, and an infinite tolerance would leave only the first point.
  half_span = high / 2.0 - low / 2.0
  proof half_span_is_finite(low.x, high.x)
  proof half_span_is_finite(low.y, high.y)
  max(half_span.x, half_span.y) / 500_000.0
}

// Returns the points that are kept, and which of them are corners. A point that is left out passes
// its mark to the one that it was too near.
fn without_repeats(
  points: [Point],
  is_marked: [Bool],
  tolerance: F64,
) -> (List<Point>, List<Bool>) {
  proved require tolerance >= 0.0 and is_marked.size == points.size

  spec is_finite = points.all(point => point.is_finite())
  spec is_clean = is_finite and has_no_repeats(points) and are_apart(points, tolerance)

  claim if is_finite { result.0.all(point => point.is_finite()) }
  claim if is_finite { is_spread(result.0) }
  claim if is_finite and result.0.size > 1 {
    are_apart(result.0, tolerance) and has_no_repeats(result.0)
  }

  claim result.1.size == result.0.size
  claim if is_clean {
    identical(result.0, points) and identical(result.1, is_marked)
  }

  near = max(tolerance, resolution_of(points))
  var kept = List<Point>(), is_corner = List<Bool>()
  for i, point in points {
    invariant if near >= 0.0 {
      every j in 1..kept.size { not ((kept[j] - kept[j - 1]).length() <= near) }
    }

    invariant if is_finite {
      every each in kept { rounding_at(each) <= near }
    }

    invariant if is_clean {
      identical(kept, points[..i]) and identical(is_corner, is_marked[..i])
    }

    if kept.last() is some(last) and (point - last).length() <= near {
      if is_marked[i] { is_corner[kept.size - 1] = true }
      continue
    }

    kept.push(point)
    is_corner.push(is_marked[i])
  }

  while kept.size > 1 and (kept[kept.size - 1] - kept[0]).length() <= near {
    invariant is_corner.size == kept.size

    _ = kept.pop()
    if is_corner.pop() == true { is_corner[0] = true }
  }

  prove if is_finite and kept.size > 1 { are_apart(kept, near) }
  prove if is_finite {
    every each in kept { rounding_at(each) <= near }
  }

  (kept, is_corner)
}

// Returns the distance below which these points differ only by rounding, as those that are computed
// for angles of 0 and of a full turn do. Below the smallest normal float, a difference has too few
// digits to give a direction.
fn resolution_of(points: [Point]) -> F64 {
  claim if points.size > 0 and points.all(point => point.is_finite()) {
    is_resolution_of(result, points)
  }

  var resolution = F64.smallest_normal()
  for i, point in points {
    invariant if points.all(each => each.is_finite()) {
      if i == 0 {
        resolution == F64.smallest_normal()
      } else {
        is_resolution_of(resolution, points[..i])
      }
    }

    resolution = max(resolution, max(point.x.abs(), point.y.abs()) * (8.0 * F64.epsilon()))
  }

  resolution
}
