// Tests that a grasp on parallel flats is squared when that's asked for, and only then.

import random
import ./grasp { Grasp, OnLoop, Position, SameStart, refine }
import ./helpers { closing_pads, pads, stall_of }
import ./polygon_model { edge_under, modeled_point, modeled_room }
import ./shapes {
  angle_bracket, anywhere, channel, displaced, ellipse, hex_nut, notched, on, plate, point,
  redrawn_plate, samples, sharp, tab, windowed,
}

fn expect_at(grasp: Grasp, first: Point, second: Point) {
  expect (grasp.first.point - first).length() < 0.005
  expect (grasp.second.point - second).length() < 0.005
}

// The opening, and the margin in degrees.
fn numbers_of(grasp: Grasp) -> Text {
  "{grasp.opening.to_fixed(2)}, {grasp.margin.to_degrees().to_fixed(2)}"
}

// The starts hold, and asking leaves them as they are.
fn expect_left_alone(outline: Outline, first: Position, second: Position, gripper: Gripper) {
  grasp = refine(outline, first, second, gripper, squared: true)
  expect grasp.first.position == first and grasp.second.position == second and not grasp.is_squared
  expect grasp == refine(outline, first, second, gripper)
}

test "a grasp on a plate is squared only if that's asked for" {
  square = refine(sharp(plate), on(1, 0.5), on(3, 0.5), pads, squared: true)
  expect_at(square, point(40.0, 0.0), point(40.0, 30.0))
  expect square.is_squared and numbers_of(square) == "30.00, 16.70"

  askew = refine(sharp(plate), on(1, 0.5), on(3, 0.5), pads)
  expect_at(askew, point(42.2, 0.0), point(37.8, 30.0))
  expect not askew.is_squared and numbers_of(askew) == "30.32, 8.35"
}

test "squaring moves starts that already hold to the middle, each along its own side" {
  gripper = Gripper { ..pads, clearance: 5.0 }
  grasp = refine(sharp(plate), on(0, 0.0625), on(2, 0.9375), gripper, squared: true)
  expect_at(grasp, point(40.0, 0.0), point(40.0, 30.0))

  swapped = refine(sharp(plate), on(2, 0.9375), on(0, 0.0625), gripper, squared: true)
  expect_at(swapped, point(40.0, 30.0), point(40.0, 0.0))
  expect grasp.is_squared and swapped.is_squared
}

test "starts in the middle stay, and count as squared if that's asked for" {
  squared = each(false, true)
  grasp = refine(sharp(plate), on(0, 0.5), on(2, 0.5), Gripper { ..pads, clearance: 5.0 }, squared)
  expect grasp.first.position == on(0, 0.5) and grasp.second.position == on(2, 0.5)
  expect grasp.is_squared == squared
}

test "a bracket is squared in the middle of the overlap, listed either way round" {
  (outline, first, second) = each(
    (sharp(angle_bracket), on(0, 0.05), on(2, 0.02)),
    (sharp(angle_bracket.reversed()), on(4, 0.5), on(2, 0.3)),
  )

  grasp = refine(outline, first, second, Gripper { ..pads, clearance: 4.0 }, squared: true)
  expect_at(grasp, point(45.0, 0.0), point(45.0, 20.0))
  expect grasp.is_squared and grasp.opening.to_fixed(2) == "20.00"
}

test "a nut is squared across its flats" {
  grasp = refine(sharp(hex_nut), on(0, 0.5), on(3, 0.3), pads, squared: true)
  expect_at(grasp, point(15.0, 8.66), point(-15.0, -8.66))
  expect grasp.is_squared and numbers_of(grasp) == "34.64, 16.70"
}

// A plate that is 30 high at its left end, and this high at its right.
fn tapered(height: F64) -> Outline {
  sharp([point(0.0, 0.0), point(80.0, 0.0), point(80.0, height), point(0.0, 30.0)])
}

test "sides that are almost parallel are squared along the first contact's normal" {
  (first, second, first_place, second_place) = each(
    (on(0, 0.25), on(2, 0.75), point(40.0, 0.0), point(40.0, 30.5)),
    (on(2, 0.75), on(0, 0.25), point(39.81, 30.5), point(40.19, 0.0)),
  )

  grasp = refine(tapered(31.0), first, second, pads, squared: true)
  expect_at(grasp, first_place, second_place)
  expect grasp.is_squared and numbers_of(grasp) == "30.50, 15.98"
}

test "sides that are more than a degree from parallel are left alone" {
  expect_left_alone(tapered(32.0), on(0, 0.25), on(2, 0.75), pads)

  rise = each(80.0, -80.0)
  (under, over) = (F64(0.9999).to_radians().tan(), F64(1.0001).to_radians().tan())
  expect_left_alone(tapered(30.0 + rise * over), on(0, 0.25), on(2, 0.75), pads)
  grasp = refine(tapered(30.0 + rise * under), on(0, 0.25), on(2, 0.75), pads, squared: true)
  expect grasp.is_squared
}

// Its short sides are 10 long, and the top one is this far to the right of the bottom one.
fn leaning(shift: F64) -> Outline {
  sharp([point(0.0, 0.0), point(10.0, 0.0), point(shift + 10.0, 30.0), point(shift, 30.0)])
}

test "sides with no overlap, or one of no length, are left alone" {
  expect_left_alone(leaning(each(12.0, 10.0)), on(0, 0.9), on(2, 0.9), pads)

  grasp = refine(leaning(12.0), on(0, 0.9), on(2, 0.9), pads, squared: true)
  expect_at(grasp, point(9.0, 0.0), point(13.0, 30.0))
  expect grasp.opening.to_fixed(2) == "30.27"
}

test "a tab is squared on its straight sides, and not on its curved one" {
  grasp = refine(tab(), on(1, 0.2), on(4, 0.7), pads, squared: true)
  expect_at(grasp, point(40.0, 10.0), point(0.0, 10.0))
  expect grasp.is_squared

  expect_left_alone(tab(), on(0, 0.5), on(3, 0.0), pads)
  expect_left_alone(tab(), on(3, 0.0), on(0, 0.5), pads)
}

test "an outline with no corners is never squared" {
  grasp = refine(Outline(plate), on(0, 0.3), on(2, 0.6), pads, squared: true)
  expect grasp == refine(Outline(plate), on(0, 0.3), on(2, 0.6), pads) and not grasp.is_squared
}

test "a grasp is left alone if the middle would miss the stroke, the cone or the clearance" {
  expect_left_alone(sharp(plate), on(0, 0.5), on(2, 0.4), Gripper { ..pads, min_opening: 30.5 })
  expect_left_alone(tapered(31.0), on(0, 0.1), on(2, 0.9), Gripper { ..pads, max_opening: 30.2 })

  // These starts share the taper between them, where squaring would give it all to the second.
  expect_left_alone(tapered(31.0), on(0, 0.5), on(2, 0.5024), Gripper { ..pads, friction: 0.01 })
  expect_left_alone(leaning(6.0), on(0, 0.5), on(2, 0.5), Gripper { ..pads, clearance: 3.0 })
}

test "a grasp isn't squared if either jaw would be buried where the outline crosses itself" {
  // The outline runs on from the plate's left end, and goes round the middle of its bottom again.
  curl = [point(10.0, 10.0), point(30.0, -5.0), point(50.0, -5.0), point(45.0, 5.0)]
  outline = sharp(plate[..] + curl[..])
  expect not outline.is_on_surface(outline.contact(on(0, 0.5)))
  expect_left_alone(outline, on(0, 0.875), on(2, 0.125), pads)
  expect_left_alone(outline, on(2, 0.125), on(0, 0.875), pads)
}

// Its slot runs along the top of the base from x = 20 to 70, and its roof is at this height.
fn hook(roof: F64) -> Outline {
  sharp([
    point(0.0, 0.0),
    point(80.0, 0.0),
    point(80.0, 30.0),
    point(20.0, 30.0),
    point(20.0, roof),
    point(70.0, roof),
    point(70.0, 20.0),
    point(0.0, 20.0),
  ])
}

const wide_pads = Gripper { ..pads, clearance: 4.0 }

test "squaring doesn't drive either jaw into a slot that is narrower than the clearance" {
  outline = hook(each(20.5, 23.5))
  expect_left_alone(outline, on(0, 0.1), on(6, 0.9), wide_pads)
  expect_left_alone(outline, on(6, 0.9), on(0, 0.1), wide_pads)

  grasp = refine(outline, on(0, 0.1), on(6, 0.9), wide_pads, squared: true)
  expect_at(grasp, point(8.0, 0.0), point(7.0, 20.0))
  expect numbers_of(grasp) == "20.02, 13.84"
}

test "a slot that is at least as wide as the clearance is no bar to squaring" {
  (roof, gripper) = each((20.5, pads), (24.5, wide_pads), (24.0, wide_pads))
  grasp = refine(hook(roof), on(0, 0.1), on(6, 0.9), gripper, squared: true)
  expect_at(grasp, point(35.0, 0.0), point(35.0, 20.0))
  expect grasp.is_squared
}

test "a grasp that is already in its place in a slot counts as squared" {
  grasp = refine(hook(20.5), on(0, 0.4375), on(6, 0.5), wide_pads, squared: true)
  expect grasp.first.position == on(0, 0.4375) and grasp.second.position == on(6, 0.5)
  expect grasp.is_squared
}

test "squaring looks behind a jaw that wouldn't move" {
  (outline, first, second) = (hook(20.5), on(0, 0.4), on(6, 0.5))
  expect_left_alone(outline, first, second, wide_pads)

  askew = refine(outline, first, second, wide_pads, squared: true)
  expect_at(askew, point(32.0, 0.0), point(35.0, 20.0))
  expect numbers_of(askew) == "20.22, 8.17"

  square = refine(outline, first, second, pads, squared: true)
  expect_at(square, point(35.0, 0.0), point(35.0, 20.0))
  expect square.is_squared
}

test "a jaw is squared inside a window only if the clearance fits there" {
  (outline, first, second) = (sharp(windowed), on(0, 0.425), on(8, 0.625))
  fitting = Gripper { ..pads, min_opening: 5.0, clearance: 9.5 }
  square = refine(outline, first, second, fitting, squared: true)
  expect_at(square, point(40.0, 0.0), point(40.0, 10.0))
  expect square.is_squared

  bulky = Gripper { ..fitting, clearance: 10.5 }
  expect_left_alone(outline, first, second, bulky)

  askew = refine(outline, first, second, bulky, squared: true)
  expect_at(askew, point(34.0, 0.0), point(35.0, 10.0))
  expect numbers_of(askew) == "10.05, 10.99"
}

test "squaring may move a grasp from a channel's base to across its gap" {
  (outline, first, second) = (sharp(channel(5.0)), on(1, 0.05), on(7, 0.95))
  gripper = Gripper { ..pads, clearance: 2.0 }
  expect_at(refine(outline, first, second, gripper), point(40.0, 3.0), point(0.0, 3.0))

  square = refine(outline, first, second, gripper, squared: true)
  expect_at(square, point(40.0, 30.0), point(0.0, 30.0))
  expect square.is_squared and numbers_of(square) == "40.00, 16.70"
}

test "near repeats, wrapped indexes and squaring work together" {
  outline = Outline(redrawn_plate, corners: [5, 2, 3, 4])
  gripper = Gripper { ..pads, max_opening: F64.infinity(), clearance: 5.0 }
  grasp = refine(outline, on(-4, 0.25), on(6, 0.7), gripper, squared: true)
  expect grasp.first.position == on(0, 0.5) and grasp.second.position == on(2, 0.5)
  expect_at(grasp, point(40.0, 0.0), point(40.0, 30.0))
  expect grasp.is_squared
}

test "the overlap for squaring ends where the two sides cross" {
  outline = sharp([point(0.0, 0.0), point(100.0, 0.0), point(100.0, -0.25), point(0.0, 1.0)])
  grasp = refine(outline, on(0, 0.1), on(2, 0.9), closing_pads, squared: true)
  expect_at(grasp, point(40.0, 0.0), point(40.0, 0.5))
}

test "asking for squaring changes neither a stall's limit nor its nearest miss" {
  (first, second, gripper, limit) = each(
    (on(1, 0.5), on(3, 0.5), Gripper { ..pads, max_opening: 20.0 }, "stroke"),
    (on(0, 0.0625), on(2, 0.9375), Gripper { ..pads, clearance: 41.0 }, "clearance"),
  )

  stall = stall_of(sharp(plate), first, second, gripper, squared: true)
  expect stall.limit.name == limit
    and stall == stall_of(sharp(plate), first, second, gripper, squared: false)
}

test "loops and refusals are reported when squaring too" {
  slot = Outline(notched(2.0))
  (left, right) = (slot.nearest(point(19.0, 35.0)), slot.nearest(point(21.0, 35.0)))
  expect refine(slot, left, right, closing_pads, squared: true) fails OnLoop { .. }
  expect refine(sharp(plate), on(0, 1.0), on(1, 0.0), pads, squared: true) fails SameStart {}

  bad = Gripper { ..pads, friction: -1.0 }
  expect refine(sharp(plate), on(0, 0.5), on(2, 0.5), bad, squared: true) fails :bad_friction
}

test "starts that are already in place count as squared, though the stroke has nothing to spare" {
  points = each(plate[..], ellipse(20.0, 20.0, 6)[..])
  var rng = random.new(1)
  for _ in 0..500 {
    outline = sharp(anywhere(points, 1.0, edit rng))
    first = outline.contact(on(0, 0.5))
    second = outline.contact(on(outline.segment_count() / 2, 0.5))
    opening = (second.point - first.point).length()
    snug = Gripper { ..pads, min_opening: opening, max_opening: opening }
    grasp = refine(outline, first.position, second.position, snug, squared: true)
    expect grasp.is_squared and grasp.first == first and grasp.second == second
  }
}

// Returns where README.md says that squaring puts a grasp's contacts, on a polygon that doesn't
// cross itself. It cuts the first side level with each of the polygon's points, and tries a ray
// from each piece.
fn modeled_square(points: [Point], grasp: Grasp) -> (Position, Position)? {
  normal = grasp.first.normal
  if normal.dot(grasp.second.normal) > -F64(1.0).to_radians().cos() { return none }

  (first, second) = (grasp.first.position, grasp.second.position)
  (own, other) = (edge_under(points, first), edge_under(points, second))
  cuts = points.map(p => own.fraction_level_with(p).clamp(0.0, 1.0)).sorted_by(cut => cut)
  var overlap = List<F64>()
  for i in 1..cuts.size {
    is_hit = other.hit(own.point_at((cuts[i - 1] + cuts[i]) / 2.0), normal) is not none
    if is_hit and cuts[i - 1] < cuts[i] { overlap.extend(cuts[i - 1..=i]) }
  }

  middle = ((try overlap.first()) + (try overlap.last())) / 2.0
  (on(first.segment, middle), on(second.segment, try other.hit(own.point_at(middle), normal)))
}

// Says whether a gripper would hold at the squared positions on a grasp's sides.
fn would_hold(
  points: [Point],
  grasp: Grasp,
  square: (Position, Position),
  gripper: Gripper,
) -> Bool {
  line = modeled_point(points, square.1) - modeled_point(points, square.0)
  grasp.second.normal.angle_to(-line.unit()).abs() <= gripper.friction.atan()
    and gripper.min_opening <= line.length() <= gripper.max_opening
    and modeled_room(points, square.0, square.1) >= gripper.clearance
}

// A part whose top is up to 1.5 degrees from parallel to its bottom, and may be off to one side.
// Some are slivers, whose top and bottom share a corner.
fn some_part(edit rng: random.Rng) -> List<Point> {
  (width, skew) = (10.0 + 70.0 * rng.float(), (3.0 * rng.float() - 1.5).to_radians())
  (a, b) = (point(0.0, 0.0), point(width, 0.0))
  if rng.below(6) == 0 { return [a, b, point(1.0, width * (skew.abs() + 1e-4))] }

  left = point(80.0 * rng.float() - 30.0, 10.0 + 20.0 * rng.float())
  [a, b, left + point(skew.cos(), skew.sin()) * (10.0 + 70.0 * rng.float()), left]
}

test "a grasp is squared just when and where the model says, whatever the part's unit and place" (
  seed: u32,
) {
  var rng = random.new(seed)
  for _ in 0..4 {
    scale = [1e-290, 1.0, 1e290][rng.below(3)]
    points = anywhere(some_part(edit rng), scale, edit rng)
    outline = sharp(points)
    (bottom, top) = (on(0, rng.float()), on(points.size - 2, rng.float()))
    (first, second) = if rng.below(2) == 0 { (bottom, top) } else { (top, bottom) }
    gripper = Gripper {
      friction: [0.015, 0.3, 1.0][rng.below(3)] * rng.float(),
      min_opening: 20.0 * rng.float() * F64(rng.below(2)) * scale,
      max_opening: (20.0 + 30.0 * rng.float()) * scale,
      clearance: 15.0 * rng.float() * F64(rng.below(2)) * scale,
    }

    plain = refine(outline, first, second, gripper) catch _ { continue }
    asked = refine(outline, first, second, gripper, squared: true)
    if modeled_square(points, plain) is some(square)
        and would_hold(points, plain, square, gripper) {
      expect asked.is_squared
      expect outline.is_same_point(asked.first.point, modeled_point(points, square.0))
      expect outline.is_same_point(asked.second.point, modeled_point(points, square.1))
    } else {
      expect asked == plain and not asked.is_squared
    }
  }
}

// A hook whose roof is lumpy, and partly curved. It may end short of the base's middle at x = 35,
// or have a point right over it. The base's top is the last segment but one.
fn some_hook(edit rng: random.Rng) -> (List<Point>, List<Int>) {
  var x = [35.0, 15.0 + 25.0 * rng.float(), 20.0][rng.below(3)]
  var points: List<Point> = [point(0.0, 0.0), point(80.0, 0.0), point(80.0, 40.0), point(x, 40.0)]
  var corners: List<Int> = [0, 1, 2, 3, 4]
  while x < 65.0 {
    if rng.below(3) == 0 { corners.push(points.size) }
    points.push(point(x, 22.0 + 6.0 * rng.float()))
    x += [15.0, 5.0 + 20.0 * rng.float()][rng.below(2)]
  }

  for corner in [point(70.0, 25.0), point(70.0, 20.0), point(0.0, 20.0)] {
    corners.push(points.size)
    points.push(corner)
  }

  (points, corners)
}

// Returns how far above the base's middle a hook's roof is, by straight lines through fine samples.
fn headroom(outline: Outline) -> F64 {
  fine = samples(outline, 100).map(sample => sample.point - point(35.0, 20.0))
  var lowest = F64.infinity()
  for i in 1..fine.size {
    (a, b) = (fine[i - 1], fine[i])
    height = if a.x == 0.0 { a.y } else { a.y + (b.y - a.y) * a.x / (a.x - b.x) }
    if a.x * b.x <= 0.0 and height > 0.0 { lowest = min(lowest, height) }
  }

  lowest
}

test "a jaw is moved under a roof of any shape just when the clearance fits there" (seed: u32) {
  var rng = random.new(seed)
  (points, corners) = some_hook(edit rng)
  room = headroom(Outline(points, corners: corners))
  (scale, mirror) = ([1e-290, 1.0, 1e290][rng.below(3)], [1.0, -1.0][rng.below(2)])
  placed = displaced(points.map(p => point(p.x * mirror, p.y)), scale, edit rng)
  outline = Outline(placed, corners: corners)
  (bottom, top) = (on(0, 0.175), on(points.size - 2, 0.8))
  (first, second) = if rng.below(2) == 0 { (bottom, top) } else { (top, bottom) }
  for clearance in [min(room, 13.0) - 0.01, min(room, 13.0) + 0.01, 13.0 * rng.float()] {
    // The samples aren't fine enough to settle a closer call.
    if (clearance - room).abs() < 0.005 { continue }

    gripper = Gripper {
      ..pads,
      min_opening: 0.0,
      max_opening: 50.0 * scale,
      clearance: clearance * scale,
    }

    if clearance < room {
      expect refine(outline, first, second, gripper, squared: true).is_squared
    } else {
      expect_left_alone(outline, first, second, gripper)
    }
  }
}
