import math { tau }
import extra/dual { Dual }
import ./shapes {
  blob, ellipse, is_inside, on, point, right_triangle, samples, tangled, turns_round,
}

test "fewer than three control points are rejected" {
  expect Outline(right_triangle[..each(0..3)]) fails :too_few_points
  expect Outline([
    right_triangle[0],
    right_triangle[1],
    right_triangle[1],
    right_triangle[0],
  ]) fails :too_few_points
  expect Outline(right_triangle).segment_count() == 3
}

test "points that make no outline are rejected" {
  bad = each(F64.nan(), F64.infinity())
  expect Outline([right_triangle[0], point(1.0, bad), right_triangle[2]]) fails :not_finite(1)
  expect Outline(right_triangle.map(corner => corner * 4e307)) fails :too_large
  expect Outline([point(0.1, 0.3), point(0.2, 0.6), point(0.7, 2.1)]) fails :no_area

  spiked = [
    right_triangle[0],
    right_triangle[1],
    point(9.0, 0.0),
    right_triangle[1],
    right_triangle[2],
  ]
  expect Outline(spiked) fails :doubles_back(_)
  _ = Outline(spiked) catch e { expect e == :doubles_back(point(9.0, 0.0)) }
}

fn rejection_of(places: [(F64, F64)]) -> Text {
  _ = Outline(places.map(((x, y)) => point(x, y))) catch e { return "{e}" }
  panic("the outline was accepted")
}

test "a rejected outline says why" {
  expect rejection_of([(0.0, 0.0), (1.0, 0.0)])
    == "an outline needs at least three control points, not counting repeats"
  expect rejection_of([(0.0, 0.0), (1.0, F64.nan()), (0.0, 3.0)]) == "control point 1 isn't finite"
  expect rejection_of([(0.0, 0.0), (1.0, 1.0), (2.0, 2.0)]) == "the outline encloses no area"
  expect rejection_of([(0.0, 0.0), (4.0, 0.0), (9.0, 0.0), (4.0, 0.0), (0.0, 3.0)])
    == "the outline doubles back on itself at (9, 0)"
  expect rejection_of([(0.0, 0.0), (1.6e308, 0.0), (0.0, 1.2e308)])
    == "the outline is too large to measure"
}

test "a spike is rejected if only rounding gives it any width" {
  [a, b, c] = right_triangle
  tip = point(9.0, 0.0)
  expect Outline([a, b, tip, point(4.0, 4e-15), c], tolerance: 0.0) fails :doubles_back(_)
  expect Outline([a, b, tip, point(4.0, 1e-12), c], tolerance: 0.0) succeeds
}

test "repeated points are left out" {
  [a, b, c] = right_triangle
  tolerance: F64? = each(none, 0.0)
  expect Outline([a, b, b, c, a], tolerance).points == [a, b, c]

  circle = ellipse(5.0, 5.0, 12)
  expect Outline(circle + [point(tau.cos(), tau.sin()) * 5.0], tolerance).points == circle
}

test "a segment index wraps" {
  (given, wrapped) = each((2, 2), (3, 0), (-1, 2), (-3, 0), (Int.min_value(), 1))
  outline = Outline(right_triangle)
  contact = outline.contact(on(given, 0.25))
  expect contact.position == on(wrapped, 0.25)
  expect contact == outline.contact(contact.position)
}

test "a position with no fraction is at the start of its segment" {
  expect Position { segment: 2 } == on(2, 0.0)
}

test "the curve passes smoothly through every control point" (seed: u32) {
  points = blob(seed)
  outline = Outline(points)
  for i, control in points {
    leaving = outline.contact(on(i, 0.0))
    arriving = outline.contact(on(i - 1, 1.0))
    expect leaving.point == control
    expect (arriving.point - control).length() < 1e-13
    expect (arriving.normal - leaving.normal).length() < 1e-13
  }
}

test "a circle's normals point at its center, at any scale and either way round" {
  radius = each(1e-300, 1.0, 1e300)
  circle = ellipse(radius, radius, 64)
  outline = Outline(if each(false, true) { circle.reversed() } else { circle })
  for segment in 0..64 {
    contact = outline.contact(on(segment, 0.3))
    expect (contact.normal + contact.point / radius).length() < 1e-4
  }
}

test "a normal leads into a lumpy part, and not out" (seed: u32, is_reversed: Bool) {
  outline = Outline(if is_reversed { blob(seed).reversed() } else { blob(seed) })
  contacts = samples(outline, 20)
  corners = contacts.map(contact => contact.point)
  for contact in contacts {
    expect contact.normal.length().is_near(1.0, 1e-15)
    expect is_inside(corners, contact.point + contact.normal * 1e-6)
    expect not is_inside(corners, contact.point - contact.normal * 1e-6)
  }
}

test "no sample of the outline is nearer than the nearest position" (seed: u32, x: i8, y: i8) {
  outline = Outline(blob(seed))
  target = point(F64(x), F64(y)) / 3.0
  distance = (outline.contact(outline.nearest(target)).point - target).length()
  expect samples(outline, 20).all(sample => distance <= (sample.point - target).length() + 1e-12)
}

test "a point of a thin part is found on its own side" {
  outline = Outline([point(0.0, 0.0), point(100.0, 0.0), point(97.0, 0.2), point(7.0, 0.2)])
  for sample in samples(outline, 20) {
    expect (outline.contact(outline.nearest(sample.point)).point - sample.point).length() < 1e-6
  }
}

test "a slide wraps past either end" {
  // The triangle's chords are 4, 5 and 3 long.
  (distance, segment, fraction) =
    each((1.0, 0, 0.5), (4.0, 1, 0.2), (-2.5, 2, 0.5), (12.0, 0, 0.25), (-32.0, 1, 0.2))

  outline = Outline(right_triangle)
  start = outline.contact(on(0, 0.25))
  position = outline.slide(start, distance / 12.0).position
  expect position.segment == segment and position.fraction.is_near(fraction, 1e-14)
}

test "a slide that rounds to the seam stays on the outline" {
  outline = Outline(right_triangle)
  start = outline.contact(each(on(0, 0.0), on(2, 1.0)))
  slid = outline.slide(start, each(-1e-300, -1e-16, 0.0, 1e-16, 1.0))
  expect 0 <= slid.position.segment < 3 and slid.point.length() < 1e-14
}

test "a part lap is the remainder that floor_mod gives" (laps: F64) {
  if laps.is_finite() { expect part_lap(laps) == laps.floor_mod(1.0) }
}

test "a nudge's derivatives match a short slide" (seed: u32, segment: Int) {
  outline = Outline(blob(seed))
  contact = outline.contact(on(segment, 0.4))
  behind = outline.slide(contact, -1e-7)
  ahead = outline.slide(contact, 1e-7)

  [laps] = Dual.variables([0.0])
  (moving, turning) = outline.nudge(contact, laps)
  expect (point(moving.x.d[0], moving.y.d[0]) - (ahead.point - behind.point) / 2e-7).length() < 1e-5
  expect (point(turning.x.d[0], turning.y.d[0]) - (ahead.normal - behind.normal) / 2e-7).length()
    < 1e-5
}

test "an outline whose curve would bulge past the largest float is rejected" {
  edge = F64.max_value()
  points = [point(edge, 0.0), point(edge - 1e305, 8e304), point(edge - 1e305, -1e305)]
  way = each(point(1.0, 0.0), point(0.0, 1.0), point(-1.0, 0.0), point(0.0, -1.0))
  expect Outline(points.map(p => way * p.x + way.turned_left() * p.y)) fails :too_large
}

test "points that are too close for floats to give a direction are repeats" {
  // At a scale of 2e-323, a normal used to have a length of 1.08.
  scale = each(2e-323, 1e-320)
  expect Outline(right_triangle.map(corner => corner * scale), tolerance: 0.0) fails :too_few_points
}

test "at any scale, an outline is rejected or has finite points and unit normals" (seed: u32) {
  for power in [-1074, -1060, -1030, -1024, -1020, -1000, 0, 1000, 1008, 1012, 1018] {
    outline = Outline(blob(seed).map(p => p * F64(1.0).ldexp(power))) catch _ {
      expect power.abs() > 1000
      continue
    }

    for contact in samples(outline, 4) {
      expect contact.point.is_finite() and contact.normal.length().is_near(1.0, 1e-14)
    }
  }
}

test "the layers at a point are the turns that a ray from it counts" {
  depth = each(-0.01, 0.01, 3.0)
  for seed in u32(0)..20 {
    outline = Outline(tangled(seed))
    curve = samples(outline, 200).map(contact => contact.point)
    way = if outline.is_clockwise { -1.0 } else { 1.0 }
    for contact in samples(outline, 2) {
      probe = contact.point + contact.normal * depth
      expect outline.layers_at(probe, outline.resolution) == way * F64(turns_round(curve, probe))
      expect outline.layers_at(probe, F64.infinity())
        == way * F64(turns_round(outline.points, probe))
    }
  }
}
