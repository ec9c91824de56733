// Tests that a grasp is on the part's surface, even where the outline crosses itself.

import random
import ./grasp { Gripper, refine }
import ./outline { Contact, Outline, Position }
import ./plane { Point }
import ./shapes { ellipse, notched, point, samples, scattered }

const pads = Gripper { friction: 0.3, min_opening: 0.0, max_opening: 100.0 }

test "the walls of a slot aren't a grasp where the curve bulges across it" {
  // The curve's two walls pass through each other, so that their normals meet.
  outline = Outline(if each(false, true) { notched(2.0).reversed() } else { notched(2.0) })
  (left, right) = (outline.nearest(point(19.0, 35.0)), outline.nearest(point(21.0, 35.0)))
  expect refine(outline, left, right, pads) fails _
}

test "a loop that winds the other way isn't gripped from inside" {
  outline = Outline([
    point(0.0, 1.0),
    point(-9.0, 9.0),
    point(-18.0, 0.0),
    point(-9.0, -9.0),
    point(0.0, -1.0),
    point(4.0, 3.0),
    point(7.0, 0.0),
    point(4.0, -3.0),
  ])

  // The first contact is on the small loop's near side, and its normal points out of that loop.
  (near, far) = (outline.nearest(point(2.0, 1.5)), outline.nearest(point(-9.0, 9.0)))
  expect refine(outline, near, far, Gripper { ..pads, friction: 1.5 }) fails _
}

// Counts the times that the curve winds round a point just behind a contact, where the jaw is. It
// follows straight lines through fine samples, of which the contact is one.
fn turns_behind(contact: Contact, fine: [Contact]) -> Int {
  place = (contact.position.segment, contact.position.fraction)
  corners = fine.map(sample => sample.point)
  at = fine.partition_point(sample => (sample.position.segment, sample.position.fraction) < place)
  turns_round(
    corners[..at] + [contact.point] + corners[at..],
    contact.point - contact.normal * 1e-9,
  )
}

// Counts the edges that a ray to the right of `probe` crosses upward, less those that go down.
fn turns_round(corners: [Point], probe: Point) -> Int {
  var turns = 0
  for i, a in corners {
    b = corners[(i + 1) % corners.size]
    if (a.y > probe.y) == (b.y > probe.y) { continue }
    if probe.x < a.x + (b.x - a.x) * (probe.y - a.y) / (b.y - a.y) {
      turns += if b.y > a.y { 1 } else { -1 }
    }
  }

  turns
}

// An oval with two of its points listed in each other's place.
fn tangled(seed: u32) -> List<Point> {
  var rng = random.new(seed), points = ellipse(30.0, 20.0, rng.between(8, 24))
  first = rng.below(points.size - 3)
  points.swap(first, first + rng.between(1, 3))
  points
}

test "both jaws of a grasp are outside the part, however its outline crosses itself" {
  var rng = random.new(1), found = 0
  for seed in u32(0)..60 {
    for points in [tangled(seed), scattered(notched(1.0), seed)] {
      outline = Outline(if seed % 2 == 0 { points } else { points.reversed() })
      fine = samples(outline, 100)
      for _ in 0..20 {
        first = Position { segment: rng.below(1000), fraction: rng.float() }
        second = Position { segment: rng.below(1000), fraction: rng.float() }
        grasp = refine(outline, first, second, pads) catch _ { continue }
        expect turns_behind(grasp.first, fine) == 0 and turns_behind(grasp.second, fine) == 0
        found += 1
      }
    }
  }

  expect found > 1000
}
