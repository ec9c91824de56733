import math { pi }
import ./outline { Position }
import ./shapes { on, point }

// Its friction angle is 45 degrees.
const rubber = Gripper { friction: 1.0, min_opening: 10.0, max_opening: 20.0 }

// Returns a contact on the x axis, whose normal has the given heading.
fn contact(x: F64, degrees: F64) -> Contact {
  normal = point(degrees.to_radians().cos(), degrees.to_radians().sin())
  Contact { position: on(0, 0.0), point: point(x, 0.0), normal }
}

test "the margin is what the worse contact leaves" {
  (first, second, degrees_left) = each(
    (0.0, 180.0, 45.0),
    (-30.0, 190.0, 15.0),
    (10.0, 140.0, 5.0),
    (46.0, 180.0, -1.0),
    (0.0, 226.0, -1.0),
  )

  placement = rubber.place(contact(1.0, first), contact(16.0, second))
  expect placement.opening == 15.0
  expect placement.margin.to_degrees().is_near(degrees_left, 1e-12)
  expect rubber.meets_cone_and_stroke(placement) == (degrees_left > 0.0)
}

test "jaws can't pull on the walls of a slot" {
  placement = rubber.place(contact(0.0, 180.0), contact(15.0, 0.0))
  expect placement.margin.is_near(-0.75 * pi, 1e-12) and not rubber.meets_cone_and_stroke(placement)
}

test "the stroke includes both of its limits" {
  (opening, fits) = each((9.999, false), (10.0, true), (20.0, true), (20.001, false))
  expect rubber.meets_cone_and_stroke(rubber.place(contact(0.0, 0.0), contact(opening, 180.0)))
    == fits
}

test "contacts at the same point don't hold" {
  closing = Gripper { ..rubber, min_opening: 0.0 }
  expect not closing.meets_cone_and_stroke(closing.place(contact(3.0, 0.0), contact(3.0, 180.0)))
}

test "a gripper's numbers are checked" {
  bad = each(-0.1, F64.nan(), F64.infinity())
  expect Gripper { ..rubber, friction: bad }.check() fails :bad_friction
  expect Gripper { ..rubber, min_opening: bad }.check() fails :bad_stroke
  expect Gripper { ..rubber, max_opening: each(9.0, F64.nan()) }.check() fails :bad_stroke
  expect Gripper { ..rubber, clearance: bad }.check() fails :bad_clearance
  expect Gripper { ..rubber, min_opening: bad, clearance: bad }.check() fails :bad_stroke

  Gripper { friction: 0.0, min_opening: 0.0, max_opening: F64.infinity() }.check()
  Gripper { ..rubber, max_opening: 10.0 }.check()
}
