// Tests that a grasp keeps its jaws clear of the corners.

import random
import ./grasp { Gripper, Outline, Point, Position, SameStart, Stall, refine }
import ./helpers { expect_sound_answer, pads, stall_of }
import ./shapes { blob, channel, notched, on, plate, point, polygon, scattered, sharp, tab }

test "starts that hold and are clear are returned where they are" {
  (outline, first, second, clearance) = each(
    (sharp(plate), on(0, 0.5), on(2, 0.5), 0.0),
    (sharp(plate), on(0, 0.0625), on(2, 0.9375), 5.0),
    (sharp(plate), on(0, 1e-14), on(2, 0.9375), 0.0),
    (tab(), on(0, 0.5), on(3, 0.0), 10.0),
  )

  grasp = refine(outline, first, second, Gripper { ..pads, clearance })
  expect grasp.first.position == first and grasp.second.position == second
}

test "the middles of a plate's long sides leave the whole cone to spare" {
  grasp = refine(sharp(plate), on(0, 0.5), on(2, 0.5), pads)
  expect grasp.opening == 30.0 and grasp.margin.to_degrees().to_fixed(2) == "16.70"
}

test "the two positions at a corner are the same start" {
  expect refine(sharp(plate), on(0, 1.0), on(1, 0.0), pads) fails SameStart {}
}

test "a bad clearance is refused, before the starts are looked at" {
  gripper = Gripper { ..pads, clearance: each(-1.0, F64.infinity(), F64.nan()) }
  second = each(on(2, 0.9375), on(0, 0.0625))
  expect refine(sharp(plate), on(0, 0.0625), second, gripper) fails :bad_clearance
  _ = refine(Outline(plate), on(0, 0.0625), second, gripper) catch e {
    expect "{e}" == "the clearance must be finite and at least 0"
  }
}

test "a clearance that no side has room for is the limit" {
  gripper = Gripper { ..pads, clearance: each(41.0, F64.max_value()) }
  stall = stall_of(sharp(plate), on(0, 0.0625), on(2, 0.9375), gripper)
  expect stall.limit == :clearance
  expect stall.nearest.margin >= 0.0 and 10.0 <= stall.nearest.opening <= 50.0
  expect "{stall}" == "stalled with a contact too near a corner"
}

test "a contact slides along a curved side to a grasp that is clear" {
  grasp = refine(tab(), on(0, 0.3), on(2, 0.4), Gripper { ..pads, clearance: 10.0 })
  expect 10.0 <= grasp.first.point.x <= 30.0 and grasp.first.position.segment == 0
  expect tab().points.filter(p => p.y == 20.0).all(p => (grasp.second.point - p).length() >= 10.0)
}

test "an outline with one corner keeps both jaws clear of it" {
  tip = point(30.0, 0.0)
  outline = Outline([tip, point(0.0, 20.0), point(-30.0, 0.0), point(0.0, -20.0)], corners: [0])
  (first, second) = (on(1, 0.0), on(3, 0.0))

  kept = refine(outline, first, second, Gripper { ..pads, clearance: 36.0 })
  expect kept.first.position == first and kept.second.position == second and kept.opening == 40.0

  moved = refine(outline, first, second, Gripper { ..pads, clearance: 37.0 })
  expect (moved.first.point - tip).length() >= 37.0 and (moved.second.point - tip).length() >= 37.0

  bulky = Gripper { ..pads, clearance: 61.0 }
  expect refine(outline, first, second, bulky) fails Stall { limit: :clearance, .. }
}

test "both contacts slide clear along sides of many segments, however little room there is" {
  outline = Outline(polygon(plate, 16), corners: [0, 16, 32, 48])
  clearance = each(6.0, 12.0, 39.9)
  grasp = refine(outline, on(1, 0.0), on(47, 0.0), Gripper { ..pads, clearance })
  for contact in [grasp.first, grasp.second] {
    expect clearance <= contact.point.x <= 80.0 - clearance
  }
}

test "a contact that is on a corner, to within rounding, is never clear" {
  outline = sharp(plate)
  position = each(on(0, 0.0), on(0, 1e-15), on(0, 1.0), on(3, 1.0 - 1e-15))
  expect not outline.is_clear(outline.contact(position), 0.0)
}

test "only the corners of a contact's own side count" {
  // The far side's corner is 1 from this contact.
  outline = sharp([point(0.0, 0.0), point(80.0, 0.0), point(40.0, 1.0)])
  expect outline.is_clear(outline.contact(on(0, 0.5)), 40.0)
  expect not outline.is_clear(outline.contact(on(0, 0.5)), 40.001)
}

test "a side runs from one corner to the next, across the seam too" {
  (corners, segment, side) = each(
    ([1, 3, 3], 0, (3, 1)),
    ([1, 3, 3], 1, (1, 3)),
    ([1, 3, 3], 2, (1, 3)),
    ([1, 3, 3], -1, (3, 1)),
    ([2, 2, 2], 0, (2, 2)),
    ([2, 2, 2], 2, (2, 2)),
  )

  expect Outline(plate, corners: corners).side_at(on(segment, 0.5)) == side
}

test "an outline with no corners gives the same answer with any clearance" (seed: u32) {
  var rng = random.new(seed)
  outline = Outline(blob(seed))
  (first, second) = (on(rng.below(20), rng.float()), on(rng.below(20), rng.float()))
  plain = Gripper { ..pads, max_opening: 20.0 + 30.0 * rng.float() }
  wary = Gripper { ..plain, clearance: each(1.0, F64.max_value()) }
  grasp = refine(outline, first, second, plain) catch Stall(stall) {
    expect stall_of(outline, first, second, wary) == stall
    return
  }

  expect refine(outline, first, second, wary) == grasp
}

test "no jaw is near a corner of its side, on lumpy, notched or thin parts" (seed: u32) {
  var rng = random.new(seed)
  points = [blob(seed), scattered(notched(0.5), seed), scattered(channel(0.5), seed)][rng.below(3)]
  corners = List.filled_by(rng.between(1, 20), _ => rng.below(points.size))
  gripper = Gripper {
    friction: rng.float(),
    min_opening: 20.0 * F64(rng.below(2)),
    max_opening: 20.0 + 30.0 * rng.float(),
    clearance: 8.0 * rng.float() * F64(rng.below(2)),
  }

  (first, second) = (on(rng.below(99), F64(rng.below(3)) / 2.0), on(rng.below(99), rng.float()))
  expect_sound_answer(Outline(points, 0.0, corners), first, second, gripper)
}

test "any floats with corners get a refusal, or an answer with finite numbers" (
  marked: [(Point, Bool)],
  first: Position,
  second: Position,
  limits: [F64; 4],
) {
  corners = List.filled_by(marked.size, i => i).filter(i => i == 0 or marked[i].1)
  outline = Outline(marked.map(each => each.0), 0.0, corners) catch _ { return }
  [friction, a, b, clearance] = limits
  expect_sound_answer(outline, first, second, Gripper {
    friction: friction.abs(),
    min_opening: min(a.abs(), b.abs()),
    max_opening: max(a.abs(), b.abs()),
    clearance: clearance.abs(),
  })
}
