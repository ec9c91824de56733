// Tests that no grasp holds only by rounding, at the tip of a wedge or across a foil.

import random
import ./grasp { Contact, Gripper, Outline, Point, Position, Stall, refine }
import ./helpers { closing_pads, segments_of }
import ./polygon_model { edge_under, modeled_contact, worst_tilt }
import ./shapes { anywhere, equilateral, on, plate, point, sharp }

test "starts at the tip of a wedge that holds don't give a pinch of no size" {
  gripper = Gripper { friction: 0.7, min_opening: 0.0, max_opening: 50.0 }
  grasp = refine(sharp(equilateral), on(0, 1.0), on(1, 1e-14), gripper)
  expect segments_of(grasp) == (0, 1) and grasp.opening > 0.01
}

const wedge = [point(0.0, 0.0), point(50.0, 0.0), point(50.0, 30.0)]
const steep_wedge = [point(0.0, 0.0), point(60.0, 0.0), point(100.0, 60.0)]

test "a gripper that closes to 0 holds a wedge near its starts, and not by the tip" {
  grasp = refine(sharp(wedge), on(0, 0.5), on(2, 0.5), closing_pads)
  expect segments_of(grasp) == (0, 2)
  expect (grasp.first.point - point(25.0, 0.0)).length() <= 3.0
  expect (grasp.second.point - point(25.0, 15.0)).length() <= 3.0

  narrow = refine(sharp(steep_wedge), on(0, 0.3), on(2, 0.8), Gripper {
    ..closing_pads,
    max_opening: 20.0,
  })

  expect segments_of(narrow) == (0, 2) and narrow.opening >= 5.0
}

test "a gripper that closes to 0 avoids a wedge's tip from any starts along it" {
  (first, second) = (on(0, F64(each(1..=9)) / 10.0), on(2, F64(each(1..=9)) / 10.0))
  expect refine(sharp(wedge), first, second, closing_pads).opening >= 1.0
}

test "starts at a wedge's tip that hold only by rounding are moved to a real grasp" {
  (first, second) = (on(0, 1.3381888190148553e-14), on(2, 0.9999999999999932))
  grasp = refine(sharp(steep_wedge), first, second, closing_pads)
  expect segments_of(grasp) == (0, 2) and grasp.opening > 0.01
}

test "a foil keeps its grasp" {
  thickness = each(0.01, 1e-10)
  points = plate.map(p => point(p.x, p.y / 30.0 * thickness))
  grasp = refine(Outline(points, 0.0, [0, 1, 2, 3]), on(0, 0.3), on(2, 0.4), closing_pads)
  expect segments_of(grasp) == (0, 2) and thickness <= grasp.opening < 1.05 * thickness
}

test "starts on the very edge of the cone still hold on a foil" {
  foil = sharp(plate.map(p => point(p.x, p.y / 3000.0)))
  grasp = refine(foil, on(0, 0.25), on(2, 0.75), Gripper { ..closing_pads, friction: 0.0 })
  expect grasp.first.position == on(0, 0.25) and grasp.second.position == on(2, 0.75)
}

// Returns a contact on a triangle, measured from a corner of its side, so that it keeps its
// precision however near to that corner it is.
fn contact_from(corner: Int, points: [Point], position: Position) -> Contact {
  share = if position.segment == corner { position.fraction } else { position.fraction - 1.0 }
  Contact { ..modeled_contact(points, position), point: edge_under(points, position).chord * share }
}

// Returns the tilt and the opening of two places on different sides of a triangle.
fn measured_on(points: [Point], first: Position, second: Position) -> (F64, F64) {
  corner = if (first.segment + 1) % 3 == second.segment { second.segment } else { first.segment }
  (a, b) = (contact_from(corner, points, first), contact_from(corner, points, second))
  (worst_tilt(a, b), (b.point - a.point).length())
}

// Returns a wedge that a cone of this angle can hold, often only just.
fn some_wedge(cone: F64, edit rng: random.Rng) -> List<Point> {
  angle = 2.0 * cone * [0.1 + 0.89 * rng.float(), 0.5, 0.9, 0.99][rng.below(4)]
    + F64(0.1).powi(rng.between(3, 12))
  far = point(angle.cos(), angle.sin()) * (20.0 + 60.0 * rng.float())
  anywhere([point(0.0, 0.0), point(50.0, 0.0), far], 1.0, edit rng)
}

test "a gripper that closes to 0 gets some of any wedge between its jaws" (seed: u32) {
  var rng = random.new(seed)
  for _ in 0..40 {
    gripper = Gripper { ..closing_pads, friction: 0.1 + rng.float() }
    points = some_wedge(gripper.friction.atan(), edit rng)
    (first, second) = (on(0, rng.float()), on(rng.between(1, 2), rng.float()))
    grasp = refine(sharp(points), first, second, gripper)
    (tilt, opening) = measured_on(points, grasp.first.position, grasp.second.position)
    expect tilt <= gripper.friction.atan() + 1e-9 and opening > 1e-5
  }
}

test "a grasp holds on the very wedge, however near its tip the starts or the stroke put it" (
  seed: u32,
) {
  var rng = random.new(seed)
  for _ in 0..10 {
    (friction, tip) = (0.1 + rng.float(), F64(0.1).powi(rng.between(10, 14)))
    gripper = Gripper {
      ..closing_pads,
      friction,
      max_opening: [50.0, 50.0, 50.0 * tip][rng.below(3)],
    }

    points = some_wedge(friction.atan(), edit rng)
    side = rng.below(3)
    (first, second) = (on(side, tip), on((side + 2) % 3, 1.0 - tip * (0.5 + rng.float())))
    grasp = refine(sharp(points), first, second, gripper) catch e {
      if e is Stall(stall) {
        expect (stall.limit == :friction_cone) == (stall.nearest.margin < 0.0)
      }

      continue
    }

    expect measured_on(points, grasp.first.position, grasp.second.position).0
      <= friction.atan() + 1e-9
  }
}
