// Tests the shape of an outline that has corners, and which points get the marks.

import ./grasp { Outline, Point }
import ./shapes { Cell, blob, is_inside, on, plate, point, redrawn_plate, samples, sharp, tab }

test "a plate has straight edges, and a corner has the normal of the segment that's named" {
  (position, place, normal) = each(
    (on(0, 0.25), point(20.0, 0.0), point(0.0, 1.0)),
    (on(0, 0.1), point(8.0, 0.0), point(0.0, 1.0)),
    (on(0, 1.0), point(80.0, 0.0), point(0.0, 1.0)),
    (on(1, 0.0), point(80.0, 0.0), point(-1.0, 0.0)),
  )

  contact = sharp(plate).contact(position)
  expect contact.point == place and contact.normal == normal
}

test "a tab has straight sides and a curved top" {
  expect tab().contact(on(1, 0.5)).point == point(40.0, 10.0)
  expect (tab().contact(on(2, 0.5)).point - point(30.0, 26.25)).length() < 1e-13
  expect tab().contact(on(3, 0.0)).point == point(20.0, 30.0)
  expect tab().contact(on(3, 0.0)).normal == point(0.0, -1.0)
}

test "if every point is a corner, the outline is that polygon, either way round" (seed: u32) {
  points = if each(false, true) { blob(seed).reversed() } else { blob(seed) }
  for contact in samples(sharp(points), 5) {
    start = points[contact.position.segment]
    edge = points[(contact.position.segment + 1) % points.size] - start
    expect contact.point == start + edge * contact.position.fraction
    expect contact.normal.dot(edge.unit()).abs() < 1e-15
    expect is_inside(points, start + edge / 2.0 + contact.normal * 1e-6)
  }
}

test "a corner changes only the two segments that meet at it" (seed: u32, index: u8) {
  points = blob(seed)
  corner = Int(index) % points.size
  smooth = Outline(points)
  for contact in samples(Outline(points, corners: [corner]), 4) {
    segment = contact.position.segment
    if segment != corner and (segment + 1) % points.size != corner {
      expect contact == smooth.contact(contact.position)
    }
  }
}

test "no sample of an outline with corners is nearer than the nearest position" (
  seed: u32,
  x: i8,
  y: i8,
) {
  outline = Outline(blob(seed), corners: [0, 1, 2, 4])
  target = point(F64(x), F64(y)) / 3.0
  distance = (outline.contact(outline.nearest(target)).point - target).length()
  expect samples(outline, 20).all(sample => distance <= (sample.point - target).length() + 1e-12)
}

test "a corner that is left out passes its mark to the point that it was too near" {
  outline = Outline(redrawn_plate, corners: [5, 2, 3, 4, 3])
  expect outline.points == plate and outline.corners == [0, 1, 2, 3]
  expect outline == sharp(plate)
  expect Outline(redrawn_plate).corners == []
}

test "a corner's mark passes on to the first point, if its new point is left out too" {
  // The last point is too near the one before it, though not too near the first.
  points: List<Point> = plate[..] + [point(0.0, 0.9), point(0.0, 1.5)]
  outline = Outline(points, tolerance: 1.0, corners: [5])
  expect outline.points == plate and outline.corners == [0]
}

test "the first index that names no point is rejected, just after a bad tolerance" {
  (corners, index) =
    each(([2, 6, -1], 6), ([2, -1, 6], -1), ([0, 5, Int.min_value()], Int.min_value()))
  expect Outline(redrawn_plate, corners: corners) fails :bad_corner(_)
  _ = Outline(redrawn_plate, corners: corners) catch e {
    expect e == :bad_corner(index) and "{e}" == "corner {index} isn't the index of a control point"
  }

  expect Outline(redrawn_plate, -1.0, corners) fails :bad_tolerance
  expect Outline(redrawn_plate[..2], corners: corners) fails :too_few_points

  // This tolerance would keep only one point.
  expect Outline(redrawn_plate, 100.0, corners) fails :bad_corner(_)
}

test "a spike of no width is rejected, even at a corner" {
  [a, b, c, d] = plate
  expect sharp([a, b, point(90.0, 0.0), b, c, d]) fails :doubles_back(_)
}

// Returns the index of the point that each point's mark ends up on, by following the rule.
fn heirs(points: [Point], tolerance: F64) -> List<Int> {
  var heir = List<Int>()
  for i, place in points {
    is_repeat = i > 0 and (place - points[heir[i - 1]]).length() <= tolerance
    heir.push(if is_repeat { heir[i - 1] } else { i })
  }

  last = heir.last_where(i => (points[i] - points[0]).length() > tolerance) else 0
  heir.map(i => if i > last { 0 } else { i })
}

test "any corners pass to the kept points that the model says, which give the same outline" (
  cells: [(Cell, Cell, Bool)],
) {
  points = cells.map(((x, y, _)) => point(F64(x), F64(y)))
  marked = List.filled_by(cells.size, i => i).filter(i => cells[i].2)
  for tolerance in [0.0, 1.0, 2.0, 3.0] {
    outline = Outline(points, tolerance, marked.reversed() + marked) catch _ { continue }
    heir = heirs(points, tolerance)
    kept = Set.of(heir).keys().sorted()
    expect outline.points == kept.map(i => points[i])
    expect outline.corners.map(corner => kept[corner])
      == Set.of(marked.map(i => heir[i])).keys().sorted()
    expect outline == Outline(outline.points, corners: outline.corners)
  }
}
