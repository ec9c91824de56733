// Tests that a grasp is on the part's surface, even where the outline crosses itself.

import random
import ./grasp { Gripper, OnLoop, refine }
import ./helpers { long_stroke_pads }
import ./outline { Contact, Outline, Position }
import ./shapes {
  blob, channel, ellipse, notched, on, point, polygon, samples, scattered, sharp, tangled,
  turns_round,
}

test "the walls of a slot aren't a grasp where the curve bulges across it" {
  // The curve's two walls pass through each other, so that their normals meet.
  outline = Outline(if each(false, true) { notched(2.0).reversed() } else { notched(2.0) })
  (left, right) = (outline.nearest(point(19.0, 35.0)), outline.nearest(point(21.0, 35.0)))
  expect refine(outline, left, right, long_stroke_pads) fails OnLoop { .. }
}

test "a loop that winds the other way isn't gripped from inside" {
  outline = Outline([
    point(0.0, 1.0),
    point(-9.0, 9.0),
    point(-18.0, 0.0),
    point(-9.0, -9.0),
    point(0.0, -1.0),
    point(4.0, 3.0),
    point(7.0, 0.0),
    point(4.0, -3.0),
  ])

  // The first contact is on the small loop's near side, and its normal points out of that loop.
  (near, far) = (outline.nearest(point(2.0, 1.5)), outline.nearest(point(-9.0, 9.0)))
  expect refine(outline, near, far, Gripper { ..long_stroke_pads, friction: 1.5 }) fails OnLoop {
    ..,
  }
}

// Counts the times that the curve winds round a point just behind a contact, where the jaw is. It
// follows straight lines through fine samples, of which the contact is one.
fn turns_behind(contact: Contact, fine: [Contact]) -> Int {
  place = (contact.position.segment, contact.position.fraction)
  corners = fine.map(sample => sample.point)
  at = fine.partition_point(sample => (sample.position.segment, sample.position.fraction) < place)
  turns_round(
    corners[..at] + [contact.point] + corners[at..],
    contact.point - contact.normal * 1e-9,
  )
}

test "both jaws of a grasp are outside the part, however its outline crosses itself" {
  var rng = random.new(1), found = 0
  for seed in u32(0)..60 {
    for points in [tangled(seed), scattered(notched(1.0), seed)] {
      outline = Outline(if seed % 2 == 0 { points } else { points.reversed() }, tolerance: 0.0)
      fine = samples(outline, 100)
      for _ in 0..20 {
        first = on(rng.below(1000), rng.float())
        second = on(rng.below(1000), rng.float())
        grasp = refine(outline, first, second, long_stroke_pads) catch _ { continue }
        expect turns_behind(grasp.first, fine) == 0 and turns_behind(grasp.second, fine) == 0
        found += 1
      }
    }
  }

  expect found > 1000
}

test "an OnLoop says where the loop is" {
  outline = Outline(notched(2.0))
  (left, right) = (outline.nearest(point(19.0, 35.0)), outline.nearest(point(21.0, 35.0)))
  _ = refine(outline, left, right, long_stroke_pads) catch OnLoop(e) {
    expect e.contact.position.segment == 3 and (e.contact.point - point(20.0, 35.0)).length() < 1.0
    expect "{e}".ends_with(") is on a loop where the outline crosses itself")
  }
}

fn is_all_surface(outline: Outline) -> Bool {
  samples(outline, 3).all(contact => outline.is_on_surface(contact))
}

test "all of a lumpy part is its surface, whatever its unit, place and direction" {
  scale = each(1e-290, 1.0, 1e290)
  shift = point(each(0.0, 1e9), 0.0)
  points = blob(u32(each(0..20))).map(p => (p + shift) * scale)
  expect is_all_surface(Outline(points)) and is_all_surface(Outline(points.reversed()))
}

test "a sliver, a narrow slot and a wall that the curve bulges through are all surface" {
  points = each(
    polygon([point(0.0, 0.0), point(100.0, 0.0), point(100.0, 1e-7), point(0.0, 1e-7)], 7),
    polygon(notched(0.5), 24),
    channel(1.0),
  )

  expect is_all_surface(Outline(points, tolerance: 0.0))
}

test "all of a polygon is its surface, right up to the tip of a narrow notch" {
  width = each(10.0, 0.1, 1e-4)
  points = [
    point(0.0, 0.0),
    point(40.0, 0.0),
    point(40.0, 60.0),
    point(20.0 + width, 60.0),
    point(20.0, 10.0),
    point(20.0 - width, 60.0),
    point(0.0, 60.0),
  ]

  outline = sharp(if each(false, true) { points.reversed() } else { points })
  for segment in 0..points.size {
    for power in 1..=14 {
      for fraction in [F64(0.1).powi(power), 1.0 - F64(0.1).powi(power)] {
        expect outline.is_on_surface(outline.contact(on(segment, fraction)))
      }
    }
  }
}

test "both jaws are outside a polygon that crosses itself, even right through its corners" {
  var rng = random.new(1), found = 0
  for _ in 0..600 {
    points = List.filled_by(rng.between(4, 8), _ => point(F64(rng.below(4)), F64(rng.below(4))))
    outline = sharp(points) catch _ { continue }
    for _ in 0..10 {
      (first, second) = (on(rng.below(99), rng.float()), on(rng.below(99), rng.float()))
      grasp = refine(outline, first, second, Gripper {
        ..long_stroke_pads,
        friction: 1.5,
        clearance: 0.01,
      }) catch _ {
        continue
      }

      for contact in [grasp.first, grasp.second] {
        expect turns_round(points, contact.point - contact.normal * 1e-13) == 0
      }

      found += 1
    }
  }

  expect found > 1000
}
