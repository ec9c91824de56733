// A two-jaw gripper, and how well a pair of contacts suits it.

import extra/dual { Elementary }
import ./outline { Contact, Outline }
import ./plane { Vector }
import ./rules

// `friction` is the coefficient between the jaws and the part. The openings are in the outline's
// units, and are the two ends of the stroke. `clearance` is how far a jaw must stay from the
// corners of the side that it touches, in the same units. Squaring leaves as much behind a jaw.
pub data Gripper { friction: F64, min_opening: F64, max_opening: F64, clearance: F64 = 0.0 }

pub type GripperError = bad_friction | bad_stroke | bad_clearance

GripperError is Shown {
  fn text(self) -> Text {
    match self {
      :bad_friction => "the friction coefficient must be finite and at least 0"
      :bad_stroke => "the stroke needs a finite min_opening, from 0 up to max_opening"
      :bad_clearance => "the clearance must be finite and at least 0"
    }
  }
}

// Two contacts, which may or may not hold. `margin` is the friction angle less the larger of their
// tilts, in radians, so it's negative outside the cone.
pub data Placement { first: Contact, second: Contact, opening: F64, margin: F64 }

internal fn Gripper.check(self) fails GripperError {
  if not (@friction.is_finite() and @friction >= 0.0) { fail :bad_friction }
  if not (@min_opening.is_finite() and 0.0 <= @min_opening <= @max_opening) { fail :bad_stroke }
  if not (@clearance.is_finite() and @clearance >= 0.0) { fail :bad_clearance }
}

// Returns the half-angle of the friction cone, in radians.
pub fn Gripper.friction_angle(self) -> F64 { @friction.atan() }

// Contacts at the same point have no line between them, and get a margin of NaN.
internal fn Gripper.place(self, first: Contact, second: Contact) -> Placement {
  claim result.is_measured(@friction)
  claim identical(result.first, first) and identical(result.second, second)

  first_tilt = tilt(first.normal, first.point, second.point).abs()
  second_tilt = tilt(second.normal, second.point, first.point).abs()
  opening = (second.point - first.point).length()
  Placement { first, second, opening, margin: @friction_angle() - max(first_tilt, second_tilt) }
}

// Returns the signed angle from the normal at `point` to the line from there to the other contact.
pub fn tilt<T: Elementary>(normal: Vector<T>, point: Vector<T>, other: Vector<T>) -> T {
  normal.angle_to((other - point).unit())
}

// Says that the opening and the margin are those of these contacts.
internal spec fn Placement.is_measured(self, friction: F64) -> Bool {
  identical(@opening, rules.distance(@first, @second))
    and identical(@margin, rules.margin(@first, @second, friction))
}

internal spec fn Placement.is_on(self, outline: Outline, gripper: Gripper) -> Bool {
  outline.has(@first) and outline.has(@second) and @is_measured(gripper.friction)
}

internal fn Placement.is_in_cone(self) -> Bool { @margin >= 0.0 }

// Rounding may turn a line this many radians past the cone's edge, so that the edge counts as
// inside.
const rounding_allowance = 1e-9

// Says that the contacts seem to be inside the cone, but are so close together that rounding could
// have turned the line between them by more than their margin, as at a wedge's tip. An outline with
// no corners has no such tip, and is left out.
internal fn Placement.holds_only_by_rounding(self, outline: Outline) -> Bool {
  not outline.corners.is_empty()
    and @is_in_cone()
    and outline.resolution / @opening > @margin + rounding_allowance
}

internal fn Gripper.fits(self, opening: F64) -> Bool { @min_opening <= opening <= @max_opening }

internal fn Gripper.holds(self, placement: Placement) -> Bool {
  placement.is_in_cone() and @fits(placement.opening)
}

// Says that the contacts hold, and not only by rounding, and that both are clear of the corners.
internal fn Gripper.accepts(self, outline: Outline, placement: Placement) -> Bool {
  @holds(placement)
    and not placement.holds_only_by_rounding(outline)
    and outline.is_clear(placement.first, @clearance)
    and outline.is_clear(placement.second, @clearance)
}
