// Builds the curve through the points that were kept, and finds which way round it runs.

part of outline

// The curve's velocities and their derivatives can be several times its perimeter.
const headroom = 64.0

fn curve_through(take points: List<Point>, take is_corner: List<Bool>) -> Outline
    fails OutlineError {
  require is_corner.size == points.size
  proved require points.size >= 3 and points.all(point => point.is_finite()) and is_spread(points)

  claim if succeeds {
    identical(result.points, points) and identical(result.is_corner, is_corner)
  }

  claim never fails :too_few_points | :not_finite(_) | :bad_tolerance | :bad_corner(_)

  count = points.size
  resolution = resolution_of(points)
  segments = List.filled_by(count, i => {
    Segment(
      points[(i + count - 1) % count],
      points[i],
      points[(i + 1) % count],
      points[(i + 2) % count],
    ).with_corners(at_start: is_corner[i], at_end: is_corner[(i + 1) % count])
  })

  distances = distances_along(segments)
  perimeter = distances[count]
  if not (perimeter * headroom).is_finite() { fail :too_large }

  // No point of the curve is further than this from an axis.
  reach = max(points[0].x.abs(), points[0].y.abs()) + perimeter
  if not reach.is_finite() { fail :too_large }

  area = segments.sum(piece => piece.swept_area(points[0], scale: perimeter))
  if not area.is_finite() { fail :too_large }
  if area.abs() <= resolution / perimeter { fail :no_area }

  for i, piece in segments {
    previous = segments[(i + count - 1) % count]
    if doubles_back(previous.chord, piece.chord, resolution) { fail :doubles_back(points[i]) }
  }

  is_clockwise = runs_clockwise(points, curve_area: area, scale: perimeter)

  proof headroom_keeps_finite(perimeter)
  marks = as_laps(distances, perimeter)
  corners = indexes_of(is_corner)
  Outline { points, corners, is_corner, segments, is_clockwise, resolution, perimeter, marks }
}

fn indexes_of(is_corner: [Bool]) -> List<Int> {
  claim lists_marks(result, is_corner)

  var corners = List<Int>()
  for i, is_marked in is_corner {
    if is_marked { corners.push(i) }
  }

  corners
}

// Returns how far along the chords each segment starts, and then where the last one ends.
fn distances_along(segments: [Segment]) -> List<F64> {
  claim result.size == segments.size + 1 and result[0] == 0.0
  claim result[segments.size].is_nan()
    or every distance in result { 0.0 <= distance <= result[segments.size] }
  claim if segments.size > 0 and segments[0].chord.length() != 0.0 { result[segments.size] != 0.0 }

  var distances: List<F64> = [0.0]
  for i, piece in segments {
    invariant distances.size == i + 1 and distances[0] == 0.0
    invariant distances[i].is_nan()
      or every distance in distances { 0.0 <= distance <= distances[i] }
    invariant if i > 0 and segments[0].chord.length() != 0.0 { distances[i] != 0.0 }

    // A length is never negative, but the prover only knows that after `abs`.
    distances.push(distances[i] + piece.chord.length().abs())
  }

  distances
}

// Returns each distance as a share of the perimeter.
fn as_laps(distances: [F64], perimeter: F64) -> List<F64> {
  proved require perimeter.is_finite() and perimeter > 0.0

  claim result.size == distances.size
  claim every i, distance in distances {
    (if distance == 0.0 { result[i] == 0.0 })
      and (if distance == perimeter { result[i] == 1.0 })
      and (if 0.0 <= distance <= perimeter { 0.0 <= result[i] <= 1.0 })
  }

  List.filled_by(distances.size, i => distances[i] / perimeter)
}

// The sign of an area gives the direction, but on a thin wall it can mislead. The curve may bulge
// through the wall, or the chords may cut across it, until most of that area winds the wrong way.
// The curve and its chords make the same number of full turns, so where their areas disagree, that
// number sides with whichever of them doesn't cross itself.
fn runs_clockwise(points: [Point], curve_area: F64, scale: F64) -> Bool {
  count = points.size
  var chord_area = 0.0
  for i in 2..count {
    chord_area += ((points[i - 1] - points[0]) / scale).cross((points[i] - points[0]) / scale) / 2.0
  }

  if (chord_area < 0.0) == (curve_area < 0.0) { return curve_area < 0.0 }

  var turning = 0.0
  for i, point in points {
    incoming = point - points[(i + count - 1) % count]
    turning += incoming.unit().angle_to((points[(i + 1) % count] - point).unit())
  }

  // A figure of eight makes no full turn.
  if turning.abs() < pi { curve_area < 0.0 } else { turning < 0.0 }
}

fn doubles_back(incoming: Point, outgoing: Point, resolution: F64) -> Bool {
  width = (incoming.unit() + outgoing.unit()).length() * min(incoming.length(), outgoing.length())
  incoming.unit().dot(outgoing.unit()) < 0.0 and width <= resolution
}
