// Tests that grasps between straight sides are found, and that they hold on the polygon itself.

import random
import ./grasp { Stall, refine }
import ./helpers { pads, segments_of, stall_of }
import ./polygon_model { expect_holds_on, modeled_contact, modeled_point, snug_gripper }
import ./shapes {
  angle_bracket, blob, bracket, equilateral, hex_nut, notched, on, plate, point, sharp, tab,
}

test "starts that aren't clear are moved along their sides, and not far" {
  grasp = refine(sharp(plate), on(0, 0.0625), on(2, 0.9375), Gripper { ..pads, clearance: 12.0 })
  expect segments_of(grasp) == (0, 2)
  expect 12.0 <= grasp.first.point.x <= 15.0 and 12.0 <= grasp.second.point.x <= 15.0
}

test "starts on a plate's corners are moved off them" {
  grasp = refine(sharp(plate), on(0, 0.0), on(2, 1.0), pads)
  expect segments_of(grasp) == (0, 2)
  expect 0.1 < grasp.first.point.x < 5.0 and 0.1 < grasp.second.point.x < 5.0
}

test "a long strip is gripped near the starts, however little of the stroke it fits" {
  (min_opening, max_opening) = each((30.1, 50.0), (31.0, 50.0), (10.0, 31.0), (10.0, 30.001))
  strip = sharp(plate.map(p => point(p.x * 100.0, p.y)))
  grasp = refine(strip, on(0, 0.5), on(2, each(0.5, 0.4985)), Gripper {
    ..pads,
    min_opening,
    max_opening,
  })

  expect grasp.first.point.x.is_near(4000.0, 15.0) and grasp.second.point.x.is_near(4000.0, 15.0)
}

test "a bracket is gripped on its starts' sides, though they're at opposite ends" {
  gripper = Gripper { ..pads, clearance: 4.0 }
  grasp = refine(sharp(angle_bracket), on(0, 0.05), on(2, 0.02), gripper)
  expect segments_of(grasp) == (0, 2) and 24.0 <= grasp.second.point.x <= 66.0
}

test "starts round the corners of a plate reach its long sides" {
  (first, second) = each((on(1, 0.5), on(3, 0.5)), (on(0, 0.9), on(1, 0.9)))
  grasp = refine(sharp(plate), first, second, pads)
  expect segments_of(grasp) is (0, 2) | (2, 0) and 30.0 <= grasp.opening <= 31.33
}

test "if even a plate's long sides are too far apart, the stroke is the limit" {
  (first, second) = each((on(1, 0.5), on(3, 0.5)), (on(0, 0.9), on(1, 0.9)))
  stall = stall_of(sharp(plate), first, second, Gripper { ..pads, max_opening: 20.0 })
  expect stall.limit == :stroke and stall.nearest.opening.is_near(30.0, 1e-9)
}

test "starts on neighboring flats of a nut reach opposite ones" {
  grasp = refine(sharp(hex_nut), on(0, 0.5), on(1, 0.5), pads)
  (first, second) = segments_of(grasp)
  expect (first - second).abs() == 3 and 34.63 <= grasp.opening <= 36.17
}

test "starts on a curved side reach the straight sides next to it" {
  grasp =
    refine(tab(), on(2, 0.4), on(3, 0.6), Gripper { ..pads, min_opening: 39.0, clearance: 9.9 })
  expect segments_of(grasp) == (1, 4)
}

test "a nut stalls at the stroke, though it would fit across its corners" {
  gripper = Gripper { ..pads, min_opening: 38.0 }
  expect refine(sharp(hex_nut), on(0, 0.5), on(3, 0.5), gripper) fails Stall { limit: :stroke, .. }
}

test "a triangle stalls at the cone from any two starts" {
  outline = sharp(equilateral)
  for i in 0..12 {
    for j in 0..12 {
      (first, second) = (on(i / 4, F64(i % 4) / 3.0), on(j / 4, F64(j % 4) / 3.0))
      if (outline.contact(first).point - outline.contact(second).point).length() < 1e-9 { continue }
      expect refine(outline, first, second, pads) fails Stall { limit: :friction_cone, .. }
    }
  }
}

test "with enough friction, the middles of a triangle's sides hold" {
  grasp = refine(sharp(equilateral), on(0, 0.5), on(1, 0.5), Gripper { ..pads, friction: 0.7 })
  expect grasp.first.position == on(0, 0.5) and grasp.second.position == on(1, 0.5)
  expect grasp.opening.to_fixed(2) == "25.00" and grasp.margin.to_degrees().to_fixed(2) == "4.99"
}

test "the clearance is blamed if only it is in the way, though the starts are outside the cone" {
  gripper = Gripper { ..pads, clearance: 41.0 }
  expect refine(sharp(plate), on(0, 0.1), on(2, 0.1), gripper) fails Stall { limit: :clearance, .. }
}

// Lumpy, parallel, thin and notched polygons, each listed either way round.
fn some_polygon(edit rng: random.Rng) -> List<Point> {
  points: List<Point> = match rng.below(6) {
    0 => copy hex_nut[..]
    1 => bracket(0.01)
    2 => notched(0.5)
    3 => [point(0.0, 0.0), point(100.0, 0.01), point(0.0, 0.02 + rng.float())]
    else => blob(u32(rng.below(100_000)))
  }

  if rng.below(2) == 0 { points.reversed() } else { points }
}

// A third of these are on a corner.
fn some_fraction(edit rng: random.Rng) -> F64 { (rng.float() * 1.5 - 0.25).clamp(0.0, 1.0) }

// Such starts would be refused.
fn are_together(points: [Point], first: Position, second: Position) -> Bool {
  (modeled_point(points, first) - modeled_point(points, second)).length() < 1e-9
}

// A polygon, and a gripper that has room to spare on two of its sides.
data Puzzle { points: List<Point>, sides: (Int, Int), gripper: Gripper }

fn some_puzzle(edit rng: random.Rng) -> Puzzle {
  loop {
    points = some_polygon(edit rng)
    first = on(rng.below(points.size), rng.float())
    a = modeled_contact(points, first)
    facing = sharp(points).nearest(a.point + a.normal * (0.01 * F64(10.0).pow(4.0 * rng.float())))
    second = if rng.below(2) == 0 { facing } else { on(rng.below(points.size), rng.float()) }
    gripper = snug_gripper(points, first, second, edit rng) else continue
    return Puzzle { points, sides: (first.segment, second.segment), gripper }
  }
}

test "a grasp with room to spare is found on the starts' own sides" (seed: u32) {
  var rng = random.new(seed)
  for _ in 0..20 {
    Puzzle { points, sides, gripper } = some_puzzle(edit rng)
    (first, second) = (on(sides.0, some_fraction(edit rng)), on(sides.1, some_fraction(edit rng)))
    if are_together(points, first, second) { continue }

    grasp = refine(sharp(points), first, second, gripper)
    expect segments_of(grasp) == sides
    expect_holds_on(points, grasp, gripper)
  }
}

test "some grasp is found from starts that are round a corner from one with room to spare" (
  seed: u32,
) {
  var rng = random.new(seed)
  Puzzle { points, sides, gripper } = some_puzzle(edit rng)
  for i in -1..=1 {
    for j in -1..=1 {
      first = on((sides.0 + i).floor_mod(points.size), some_fraction(edit rng))
      second = on((sides.1 + j).floor_mod(points.size), some_fraction(edit rng))
      if are_together(points, first, second) { continue }

      expect_holds_on(points, refine(sharp(points), first, second, gripper), gripper)
    }
  }
}

test "the grasp on a polygon doesn't depend on its unit, place or direction" {
  gripper = Gripper { ..pads, min_opening: 20.1, clearance: 4.0 }
  usual = refine(sharp(angle_bracket), on(0, 0.05), on(2, 0.9), gripper)

  scale = each(1e-290, 0.001, 1e290)
  shift = point(each(0.0, 1e5), -70.0)
  mirror = each(1.0, -1.0)
  outline = sharp(angle_bracket.map(p => (point(p.x * mirror, p.y) + shift) * scale))
  grasp = refine(outline, on(0, 0.05), on(2, 0.9), Gripper {
    ..gripper,
    min_opening: gripper.min_opening * scale,
    max_opening: gripper.max_opening * scale,
    clearance: gripper.clearance * scale,
  })

  expect grasp.first.position.fraction.is_near(usual.first.position.fraction, 1e-6)
  expect grasp.second.position.fraction.is_near(usual.second.position.fraction, 1e-6)
}
