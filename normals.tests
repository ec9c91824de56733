// Tests that normals point into the part, on the shapes where that is hardest to tell.

import ./grasp { Stall, refine }
import ./helpers { long_stroke_pads }
import ./outline { Outline, Position }
import ./plane { Point }
import ./shapes {
  bracket, channel, ellipse, is_inside, notched, on, point, polygon, samples, scattered,
}

type Shape = notched | channel | bracket

fn corners_of(shape: Shape, gap: F64) -> List<Point> {
  match shape {
    :notched => notched(gap)
    :channel => channel(gap)
    :bracket => bracket(gap)
  }
}

// Turns the part off the axes, so that its edges don't round exactly.
fn turned(points: [Point], degrees: F64) -> List<Point> {
  along = point(degrees.to_radians().cos(), degrees.to_radians().sin())
  points.map(p => along * p.x + along.turned_left() * p.y)
}

// Judges by the area that the curve encloses, so the curve mustn't cross itself.
fn expect_normals_enter_curve(points: [Point], probe: F64) {
  for listed in [copy points, points.reversed()] {
    contacts = samples(Outline(listed, tolerance: 0.0), 4)
    curve = contacts.map(contact => contact.point)
    for contact in contacts {
      expect contact.normal.length().is_near(1.0, 1e-15)
      expect is_inside(curve, contact.point + contact.normal * probe)
      expect not is_inside(curve, contact.point - contact.normal * probe)
    }
  }
}

test "a normal leads into the curve of a deep notch or a thin wall" {
  corners = corners_of(each(Shape.all), each(8.0, 1.0, 0.5))
  expect_normals_enter_curve(turned(polygon(corners, 24), 25.0), probe: 1e-6)
}

test "a normal leads into a sliver that is a billion times longer than it is wide" {
  width = each(1.0, 1e-3, 1e-7)
  corners = [point(0.0, 0.0), point(100.0, 0.0), point(100.0, width), point(0.0, width)]
  expect_normals_enter_curve(turned(polygon(corners, each(1, 7)), 25.0), probe: width * 1e-4)
}

test "a normal leads into a disc whose points are up to a billion times further apart on one side" {
  var angles: List<F64> = [0.0]
  for power in reverse 0..=9 { angles.push(F64(0.1).powi(power)) }
  points = (angles + [2.0, 4.0]).map(angle => point(angle.cos(), angle.sin()))
  expect_normals_enter_curve(points, probe: 1e-12)
}

fn half_circle(radius: F64, chords: Size) -> List<Point> {
  ellipse(radius, radius, 2 * chords).first_items(chords + 1)
}

test "a normal leads into a curved wall whose outer chords cut across its inner ones" {
  // Straight lines through these points would wind the wrong way.
  points = half_circle(20.1, 10) + half_circle(20.0, 40).reversed()
  outline = Outline(if each(false, true) { points.reversed() } else { points })
  expect outline.contact(outline.nearest(point(0.0, 21.0))).normal.y < -0.999
  expect outline.contact(outline.nearest(point(0.0, 19.0))).normal.y > 0.999
}

// Judges by the straight lines through the points, which mustn't cross. The curve may, since it
// bulges through a thin wall or across a narrow notch wherever the points are far apart.
fn expect_normals_enter_polygon(points: [Point], gap: F64) {
  for listed in [copy points, points.reversed()] {
    outline = Outline(listed, tolerance: 0.0)
    corners = outline.points
    for segment, corner in corners {
      chord = corners[(segment + 1) % corners.size] - corner
      incoming = corner - corners[(segment + corners.size - 1) % corners.size]
      probe = min(gap, min(chord.length(), incoming.length())) / 100.0
      normal = outline.contact(on(segment, 0.0)).normal
      expect is_inside(corners, corner + normal * probe)
      expect not is_inside(corners, corner - normal * probe)

      // All along the segment, the normal stays on the part's side of the chord.
      left = chord.unit().turned_left()
      inward = if is_inside(corners, corner + chord / 2.0 + left * probe) { left } else { -left }
      for fraction in [0.1, 0.5, 0.9, 1.0] {
        expect outline.contact(on(segment, fraction)).normal.dot(inward) > 0.0
      }
    }
  }
}

test "a normal leads into a notched or thin part, however its points are spaced" (
  seed: u32,
  degrees: u8,
) {
  for shape in Shape.all {
    for gap in [8.0, 1.0, 0.01] {
      expect_normals_enter_polygon(
        turned(scattered(corners_of(shape, gap), seed), F64(degrees)),
        gap,
      )
    }
  }
}

test "a thin channel is squeezed from outside, though its inner curve bulges through its walls" {
  // The outer edges have a point in the middle and the inner ones don't, so most of the area that
  // the curve encloses winds the wrong way. Every normal used to point out of this part.
  points = polygon(channel(1.0), 2)[..5] + channel(1.0)[3..] + [point(0.0, 30.0)]
  outline = Outline(if each(false, true) { points.reversed() } else { points })

  grasp = refine(
    outline,
    outline.nearest(point(0.0, 30.0)),
    outline.nearest(point(40.0, 30.0)),
    long_stroke_pads,
  )
  expect grasp.opening == 40.0
  expect grasp.first.normal == point(1.0, 0.0) and grasp.second.normal == point(-1.0, 0.0)
}

test "the walls of a notch are never a grasp, but the sides of its block are" {
  width = each(8.0, 0.5)
  outline = Outline(polygon(notched(width), 24))
  left = outline.nearest(point(20.0 - width / 2.0, 35.0))
  right = outline.nearest(point(20.0 + width / 2.0, 35.0))
  if width == 8.0 {
    expect refine(outline, left, right, long_stroke_pads) fails Stall { limit: :friction_cone, .. }
  } else {
    // From the narrow notch, the contacts slide round the top, and squeeze the left prong.
    prong = refine(outline, left, right, long_stroke_pads)
    expect prong.first.point.x == 0.0 and prong.second.point.x == 19.75
  }

  grasp = refine(
    outline,
    outline.nearest(point(0.0, 20.0)),
    outline.nearest(point(40.0, 40.0)),
    long_stroke_pads,
  )
  expect grasp.first.normal == point(1.0, 0.0) and grasp.second.normal == point(-1.0, 0.0)
}

test "a figure of eight has its normals pointing into its larger loop" {
  points = [
    point(0.0, -1.0),
    point(6.0, 1.0),
    point(7.0, 0.0),
    point(6.0, -1.0),
    point(0.0, 1.0),
    point(-9.0, 9.0),
    point(-18.0, 0.0),
    point(-9.0, -9.0),
  ]
  outline = Outline(if each(false, true) { points.reversed() } else { points })
  expect outline.contact(outline.nearest(point(-19.0, 0.0))).normal.x > 0.999
}

test "a small loop in a scan doesn't turn the rest of the part inside out" {
  var points = ellipse(30.0, 20.0, 48)
  for start in [4, 16, 28][..each(1..=3)] {
    // Swapping two points and moving both in, or both out, makes a loop that winds either way.
    points.swap(start, start + 1)
    scale = each(0.95, 1.05)
    points[start] *= scale
    points[start + 1] *= scale
  }

  outline = Outline(if each(false, true) { points.reversed() } else { points })
  expect outline.contact(outline.nearest(point(0.0, -21.0))).normal.y > 0.999
}
