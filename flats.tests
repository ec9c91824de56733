// Tests that grasps between straight sides are found, and that they hold on the polygon itself.

import random
import ./grasp { Grasp, OnLoop, Stall, refine }
import ./helpers { closing_pads, pads, segments_of, stall_of }
import ./polygon_model {
  edge_under, expect_holds_on, modeled_contact, modeled_point, snug_gripper, worst_tilt,
}
import ./shapes {
  angle_bracket, anywhere, blob, bracket, displaced, hex_nut, is_inside, notched, on, plate, point,
  sharp, tab, windowed,
}

test "starts that aren't clear are moved along their sides, and not far" {
  grasp = refine(sharp(plate), on(0, 0.0625), on(2, 0.9375), Gripper { ..pads, clearance: 12.0 })
  expect segments_of(grasp) == (0, 2)
  expect 12.0 <= grasp.first.point.x <= 15.0 and 12.0 <= grasp.second.point.x <= 15.0
}

test "starts on the corners are moved off them" {
  grasp = refine(sharp(plate), on(0, 0.0), on(2, 1.0), pads)
  expect segments_of(grasp) == (0, 2)
  expect 0.1 < grasp.first.point.x < 5.0 and 0.1 < grasp.second.point.x < 5.0
}

test "a long strip is gripped near the starts, however little of the stroke it fits" {
  (min_opening, max_opening) = each((30.1, 50.0), (31.0, 50.0), (10.0, 31.0), (10.0, 30.001))
  strip = sharp(plate.map(p => point(p.x * 100.0, p.y)))
  grasp = refine(strip, on(0, 0.5), on(2, each(0.5, 0.4985)), Gripper {
    ..pads,
    min_opening,
    max_opening,
  })

  expect grasp.first.point.x.is_near(4000.0, 15.0) and grasp.second.point.x.is_near(4000.0, 15.0)
}

test "a bracket is gripped on its starts' sides, though they're at opposite ends" {
  gripper = Gripper { ..pads, clearance: 4.0 }
  grasp = refine(sharp(angle_bracket), on(0, 0.05), on(2, 0.02), gripper)
  expect segments_of(grasp) == (0, 2) and 24.0 <= grasp.second.point.x <= 66.0
}

test "starts round the corners of a plate reach its long sides" {
  (first, second) = each((on(1, 0.5), on(3, 0.5)), (on(0, 0.9), on(1, 0.9)))
  grasp = refine(sharp(plate), first, second, pads)
  expect segments_of(grasp) is (0, 2) | (2, 0) and 30.0 <= grasp.opening <= 31.33
}

test "if those are too far apart as well, the stroke is the limit" {
  (first, second) = each((on(1, 0.5), on(3, 0.5)), (on(0, 0.9), on(1, 0.9)))
  stall = stall_of(sharp(plate), first, second, Gripper { ..pads, max_opening: 20.0 })
  expect stall.limit == :stroke and stall.nearest.opening.is_near(30.0, 1e-9)
}

test "starts on neighboring flats of a nut reach opposite ones" {
  grasp = refine(sharp(hex_nut), on(0, 0.5), on(1, 0.5), pads)
  (first, second) = segments_of(grasp)
  expect (first - second).abs() == 3 and 34.63 <= grasp.opening <= 36.17
}

test "starts on a curved side reach the straight sides next to it" {
  grasp =
    refine(tab(), on(2, 0.4), on(3, 0.6), Gripper { ..pads, min_opening: 39.0, clearance: 9.9 })
  expect segments_of(grasp) == (1, 4)
}

test "a nut stalls at the stroke, though it would fit across its corners" {
  gripper = Gripper { ..pads, min_opening: 38.0 }
  expect refine(sharp(hex_nut), on(0, 0.5), on(3, 0.5), gripper) fails Stall { limit: :stroke, .. }
}

const equilateral = [point(0.0, 0.0), point(50.0, 0.0), point(25.0, 43.3)]

test "a triangle stalls at the cone from any two starts" {
  outline = sharp(equilateral)
  for i in 0..12 {
    for j in 0..12 {
      (first, second) = (on(i / 4, F64(i % 4) / 3.0), on(j / 4, F64(j % 4) / 3.0))
      if (outline.contact(first).point - outline.contact(second).point).length() < 1e-9 { continue }
      expect refine(outline, first, second, pads) fails Stall { limit: :friction_cone, .. }
    }
  }
}

test "with more friction, the middles of its sides hold" {
  grasp = refine(sharp(equilateral), on(0, 0.5), on(1, 0.5), Gripper { ..pads, friction: 0.7 })
  expect grasp.first.position == on(0, 0.5) and grasp.second.position == on(1, 0.5)
  expect grasp.opening.to_fixed(2) == "25.00" and grasp.margin.to_degrees().to_fixed(2) == "4.99"
}

test "starts at the tip of a wedge that holds don't give a pinch of no size" {
  gripper = Gripper { friction: 0.7, min_opening: 0.0, max_opening: 50.0 }
  grasp = refine(sharp(equilateral), on(0, 1.0), on(1, 1e-14), gripper)
  expect segments_of(grasp) == (0, 1) and grasp.opening > 0.01
}

const wedge = [point(0.0, 0.0), point(50.0, 0.0), point(50.0, 30.0)]
const steep_wedge = [point(0.0, 0.0), point(60.0, 0.0), point(100.0, 60.0)]

test "a gripper that closes to 0 holds a wedge near its starts, and not by the tip" {
  grasp = refine(sharp(wedge), on(0, 0.5), on(2, 0.5), closing_pads)
  expect segments_of(grasp) == (0, 2)
  expect (grasp.first.point - point(25.0, 0.0)).length() <= 3.0
  expect (grasp.second.point - point(25.0, 15.0)).length() <= 3.0

  narrow = refine(sharp(steep_wedge), on(0, 0.3), on(2, 0.8), Gripper {
    ..closing_pads,
    max_opening: 20.0,
  })

  expect segments_of(narrow) == (0, 2) and narrow.opening >= 5.0
}

test "so it does from anywhere along the wedge" {
  (first, second) = (on(0, F64(each(1..=9)) / 10.0), on(2, F64(each(1..=9)) / 10.0))
  expect refine(sharp(wedge), first, second, closing_pads).opening >= 1.0
}

test "starts at a wedge's tip that hold only by rounding are moved to a real grasp" {
  (first, second) = (on(0, 1.3381888190148553e-14), on(2, 0.9999999999999932))
  grasp = refine(sharp(steep_wedge), first, second, closing_pads)
  expect segments_of(grasp) == (0, 2) and grasp.opening > 0.01
}

test "a foil keeps its grasp" {
  thickness = each(0.01, 1e-10)
  points = plate.map(p => point(p.x, p.y / 30.0 * thickness))
  grasp = refine(Outline(points, 0.0, [0, 1, 2, 3]), on(0, 0.3), on(2, 0.4), closing_pads)
  expect segments_of(grasp) == (0, 2) and thickness <= grasp.opening < 1.05 * thickness
}

test "starts on the very edge of the cone still hold on a foil" {
  foil = sharp(plate.map(p => point(p.x, p.y / 3000.0)))
  grasp = refine(foil, on(0, 0.25), on(2, 0.75), Gripper { ..closing_pads, friction: 0.0 })
  expect grasp.first.position == on(0, 0.25) and grasp.second.position == on(2, 0.75)
}

test "the clearance is blamed if only it is in the way, though the starts are outside the cone" {
  gripper = Gripper { ..pads, clearance: 41.0 }
  expect refine(sharp(plate), on(0, 0.1), on(2, 0.1), gripper) fails Stall { limit: :clearance, .. }
}

// Lumpy, parallel, thin and notched polygons, each listed either way round.
fn some_polygon(edit rng: random.Rng) -> List<Point> {
  points: List<Point> = match rng.below(6) {
    0 => copy hex_nut[..]
    1 => bracket(0.01)
    2 => notched(0.5)
    3 => [point(0.0, 0.0), point(100.0, 0.01), point(0.0, 0.02 + rng.float())]
    else => blob(u32(rng.below(100_000)))
  }

  if rng.below(2) == 0 { points.reversed() } else { points }
}

// A third of these are on a corner.
fn some_fraction(edit rng: random.Rng) -> F64 { (rng.float() * 1.5 - 0.25).clamp(0.0, 1.0) }

// Such starts would be refused.
fn are_together(points: [Point], first: Position, second: Position) -> Bool {
  (modeled_point(points, first) - modeled_point(points, second)).length() < 1e-9
}

// A polygon, and a gripper that has room to spare on two of its sides.
data Puzzle { points: List<Point>, sides: (Int, Int), gripper: Gripper }

fn some_puzzle(edit rng: random.Rng) -> Puzzle {
  loop {
    points = some_polygon(edit rng)
    first = on(rng.below(points.size), rng.float())
    a = modeled_contact(points, first)
    facing = sharp(points).nearest(a.point + a.normal * (0.01 * F64(10.0).pow(4.0 * rng.float())))
    second = if rng.below(2) == 0 { facing } else { on(rng.below(points.size), rng.float()) }
    gripper = snug_gripper(points, first, second, edit rng) else continue
    return Puzzle { points, sides: (first.segment, second.segment), gripper }
  }
}

test "a grasp with room to spare is found on the starts' own sides" (seed: u32) {
  var rng = random.new(seed)
  for _ in 0..20 {
    Puzzle { points, sides, gripper } = some_puzzle(edit rng)
    (first, second) = (on(sides.0, some_fraction(edit rng)), on(sides.1, some_fraction(edit rng)))
    if are_together(points, first, second) { continue }

    grasp = refine(sharp(points), first, second, gripper)
    expect segments_of(grasp) == sides
    expect_holds_on(points, grasp, gripper)
  }
}

test "some grasp is found from starts that are round any corner from there" (seed: u32) {
  var rng = random.new(seed)
  Puzzle { points, sides, gripper } = some_puzzle(edit rng)
  for i in -1..=1 {
    for j in -1..=1 {
      first = on((sides.0 + i).floor_mod(points.size), some_fraction(edit rng))
      second = on((sides.1 + j).floor_mod(points.size), some_fraction(edit rng))
      if are_together(points, first, second) { continue }

      expect_holds_on(points, refine(sharp(points), first, second, gripper), gripper)
    }
  }
}

test "the grasp on a polygon doesn't depend on its unit, place or direction" {
  gripper = Gripper { ..pads, min_opening: 20.1, clearance: 4.0 }
  usual = refine(sharp(angle_bracket), on(0, 0.05), on(2, 0.9), gripper)

  scale = each(1e-290, 0.001, 1e290)
  shift = point(each(0.0, 1e5), -70.0)
  mirror = each(1.0, -1.0)
  outline = sharp(angle_bracket.map(p => (point(p.x * mirror, p.y) + shift) * scale))
  grasp = refine(outline, on(0, 0.05), on(2, 0.9), Gripper {
    ..gripper,
    min_opening: gripper.min_opening * scale,
    max_opening: gripper.max_opening * scale,
    clearance: gripper.clearance * scale,
  })

  expect grasp.first.position.fraction.is_near(usual.first.position.fraction, 1e-6)
  expect grasp.second.position.fraction.is_near(usual.second.position.fraction, 1e-6)
}

// Returns a contact on a triangle, measured from a corner of its side, so that it keeps its
// precision however near to that corner it is.
fn contact_from(corner: Int, points: [Point], position: Position) -> Contact {
  share = if position.segment == corner { position.fraction } else { position.fraction - 1.0 }
  Contact { ..modeled_contact(points, position), point: edge_under(points, position).chord * share }
}

// Returns the tilt and the opening of two places on different sides of a triangle.
fn measured_on(points: [Point], first: Position, second: Position) -> (F64, F64) {
  corner = if (first.segment + 1) % 3 == second.segment { second.segment } else { first.segment }
  (a, b) = (contact_from(corner, points, first), contact_from(corner, points, second))
  (worst_tilt(a, b), (b.point - a.point).length())
}

// Returns a wedge that a cone of this angle can hold, often only just.
fn some_wedge(cone: F64, edit rng: random.Rng) -> List<Point> {
  angle = 2.0 * cone * [0.1 + 0.89 * rng.float(), 0.5, 0.9, 0.99][rng.below(4)]
    + F64(0.1).powi(rng.between(3, 12))
  far = point(angle.cos(), angle.sin()) * (20.0 + 60.0 * rng.float())
  anywhere([point(0.0, 0.0), point(50.0, 0.0), far], 1.0, edit rng)
}

test "a gripper that closes to 0 gets some of any wedge between its jaws" (seed: u32) {
  var rng = random.new(seed)
  for _ in 0..40 {
    gripper = Gripper { ..closing_pads, friction: 0.1 + rng.float() }
    points = some_wedge(gripper.friction.atan(), edit rng)
    (first, second) = (on(0, rng.float()), on(rng.between(1, 2), rng.float()))
    grasp = refine(sharp(points), first, second, gripper)
    (tilt, opening) = measured_on(points, grasp.first.position, grasp.second.position)
    expect tilt <= gripper.friction.atan() + 1e-9 and opening > 1e-5
  }
}

test "a grasp holds on the very wedge, however near its tip the starts or the stroke put it" (
  seed: u32,
) {
  var rng = random.new(seed)
  for _ in 0..10 {
    (friction, tip) = (0.1 + rng.float(), F64(0.1).powi(rng.between(10, 14)))
    gripper = Gripper {
      ..closing_pads,
      friction,
      max_opening: [50.0, 50.0, 50.0 * tip][rng.below(3)],
    }

    points = some_wedge(friction.atan(), edit rng)
    side = rng.below(3)
    (first, second) = (on(side, tip), on((side + 2) % 3, 1.0 - tip * (0.5 + rng.float())))
    grasp = refine(sharp(points), first, second, gripper) catch e {
      if e is Stall(stall) {
        expect (stall.limit == :friction_cone) == (stall.nearest.margin < 0.0)
      }

      continue
    }

    expect measured_on(points, grasp.first.position, grasp.second.position).0
      <= friction.atan() + 1e-9
  }
}

// Says whether another side of a polygon runs back along this one.
fn is_cut(points: [Point], segment: Int) -> Bool {
  end = points[(segment + 1) % points.size]
  List
    .filled_by(points.size, i => i)
    .any(i => points[i] == end and points[(i + 1) % points.size] == points[segment])
}

fn expect_out_of_cuts(points: [Point], grasp: Grasp) {
  expect not is_cut(points, grasp.first.position.segment)
  expect not is_cut(points, grasp.second.position.segment)
}

test "starts on the ends of a plate with a window get a grasp, with no jaw in its cut" {
  points = if each(false, true) { windowed.reversed() } else { copy windowed[..] }
  (usual, outline) = (sharp(windowed), sharp(points))
  first = usual.contact(on(each(3, 11), F64(each(1..=9)) / 10.0))
  second = usual.contact(on(1, F64(each(1..=9)) / 10.0))
  grasp = refine(outline, outline.nearest(first.point), outline.nearest(second.point), pads)
  expect_out_of_cuts(points, grasp)
}

test "starts that hold are moved if one is in the cut, and otherwise stay" {
  expect_out_of_cuts(windowed, refine(sharp(windowed), on(4, 0.5), on(2, 0.875), pads))

  grasp = refine(sharp(windowed), on(0, 0.5), on(2, 0.5), pads)
  expect grasp.first.position == on(0, 0.5) and grasp.second.position == on(2, 0.5)
  expect grasp.opening == 30.0
}

test "if contacts hold only with a jaw in the cut, that's reported as a loop" {
  gripper = Gripper { ..pads, min_opening: 14.0, max_opening: 16.0, friction: 0.1 }
  expect refine(sharp(windowed), on(4, 0.5), on(2, 0.875), gripper) fails OnLoop { .. }
}

// Its tooth touches the top of its base, a quarter of the way along segment 7.
const clasp = [
  point(0.0, 0.0),
  point(80.0, 0.0),
  point(80.0, 30.0),
  point(40.0, 30.0),
  point(52.5, 20.0),
  point(60.0, 25.0),
  point(70.0, 25.0),
  point(70.0, 20.0),
  point(0.0, 20.0),
]

// Polygons that touch themselves but don't cross: at a point of a side, at a corner, or along a cut
// that may slant or bend. Each is listed either way round.
fn some_touching_polygon(edit rng: random.Rng) -> List<Point> {
  (mouth, bend) = (point(0.0, 1.0 + 28.0 * rng.float()), point(10.0, 1.0 + 28.0 * rng.float()))
  window = windowed[5..=10]
  points: List<Point> = match rng.below(4) {
    0 => copy clasp[..]
    1 => clasp[..4] + [point(0.0, 20.0)] + clasp[5..]
    2 => plate[..] + [mouth] + window + [mouth]
    else => plate[..] + [mouth, bend] + window + [bend, mouth]
  }

  if rng.below(2) == 0 { points.reversed() } else { points }
}

test "the promise holds on any polygon that only touches itself, and no jaw is shut in" (
  seed: u32,
) {
  var rng = random.new(seed)
  drawn = some_touching_polygon(edit rng)
  points = if rng.below(2) == 0 { displaced(drawn, 1.0, edit rng) } else { drawn }
  var solved = 0
  while solved < 3 {
    a = on(rng.below(points.size), [0.25, 0.75, rng.float()][rng.below(3)])
    b = on(rng.below(points.size), rng.float())
    if is_cut(points, a.segment) or is_cut(points, b.segment) { continue }

    gripper = snug_gripper(points, a, b, edit rng) else continue
    own = refine(sharp(points), a, b, gripper)
    expect segments_of(own) == (a.segment, b.segment)

    first = on(a.segment + rng.between(-1, 1), rng.float())
    second = on(b.segment + rng.between(-1, 1), rng.float())
    for grasp in [own, refine(sharp(points), first, second, gripper)] {
      expect_holds_on(points, grasp, gripper)
      expect_out_of_cuts(points, grasp)
      for jaw in [grasp.first, grasp.second] {
        expect not is_inside(points, jaw.point - jaw.normal * 1e-8)
      }
    }

    solved += 1
  }
}

test "a jaw isn't let into the very mouth of a cut that slants" {
  mouth = point(0.0, each(1.0, 29.0))
  points: List<Point> = plate[..] + [mouth] + windowed[5..=10] + [mouth]
  outline = sharp(points)
  for power in 1..=15 {
    tip = F64(0.1).powi(power)
    for position in [on(4, tip), on(4, 1.0 - tip), on(10, tip), on(10, 1.0 - tip)] {
      contact = outline.contact(position)
      if outline.is_clear(contact, 0.0) { expect not outline.is_on_surface(contact) }
    }
  }
}
