// A two-jaw gripper, and how well a pair of contacts suits it.

import extra/dual { Elementary }
import ./outline { Contact, Outline }
import ./plane { Vector }
import ./rules

// `friction` is the coefficient between the jaws and the part. The openings are in the outline's
// units, and are the two ends of the stroke. `clearance` is how far a jaw must stay from the
// corners of the side that it touches, in the same units. Squaring leaves as much behind a jaw.
pub data Gripper { friction: F64, min_opening: F64, max_opening: F64, clearance: F64 = 0.0 }

pub type GripperError = bad_friction | bad_stroke | bad_clearance

GripperError is Shown {
  fn text(self) -> Text {
    match self {
      :bad_friction => "the friction coefficient must be finite and at least 0"
      :bad_stroke => "the stroke needs a finite min_opening, from 0 up to max_opening"
      :bad_clearance => "the clearance must be finite and at least 0"
    }
  }
}

// Two contacts, which may or may not hold. `margin` is the friction angle less the larger of their
// tilts, in radians, so it's negative outside the cone.
pub data Placement { first: Contact, second: Contact, opening: F64, margin: F64 }

internal fn Gripper.check(self) fails GripperError {
  if not (@friction.is_finite() and @friction >= 0.0) { fail :bad_friction }
  if not (@min_opening.is_finite() and 0.0 <= @min_opening <= @max_opening) { fail :bad_stroke }
  if not (@clearance.is_finite() and @clearance >= 0.0) { fail :bad_clearance }
}

// Returns the half-angle of the friction cone, in radians.
pub fn Gripper.friction_angle(self) -> F64 { @friction.atan() }

// Contacts at the same point have no line between them, and get a margin of NaN.
internal fn Gripper.place(self, first: Contact, second: Contact) -> Placement {
  claim result.is_measured(@friction)
  claim identical(result.first, first) and identical(result.second, second)

  first_tilt = tilt(first.normal, first.point, second.point).abs()
  second_tilt = tilt(second.normal, second.point, first.point).abs()
  opening = (second.point - first.point).length()
  Placement { first, second, opening, margin: @friction_angle() - max(first_tilt, second_tilt) }
}

// Returns the signed angle from the normal at `point` to the line from there to the other contact.
pub fn tilt<T: Elementary>(normal: Vector<T>, point: Vector<T>, other: Vector<T>) -> T {
  normal.angle_to((other - point).unit())
}

// Says that the opening and the margin are those of these contacts.
internal spec fn Placement.is_measured(self, friction: F64) -> Bool {
  identical(@opening, rules.distance(@first, @second))
    and identical(@margin, rules.margin(@first, @second, friction))
}

internal spec fn Placement.is_on(self, outline: Outline, gripper: Gripper) -> Bool {
  outline.has(@first) and outline.has(@second) and @is_measured(gripper.friction)
}

internal fn Placement.is_in_cone(self) -> Bool { @margin >= 0.0 }

// Rounding may turn a line this many radians past the cone's edge, so that the edge counts as
// inside.
const rounding_allowance = 1e-9

// Says that the contacts seem to be inside the cone, but are so close together that rounding could
// have turned the line between them by more than their margin, as at a wedge's tip. An outline with
// no corners has no such tip, and is left out.
internal fn Placement.holds_only_by_rounding(self, outline: Outline) -> Bool {
  not outline.corners.is_empty()
    and @is_in_cone()
    and outline.resolution / @opening > @margin + rounding_allowance
}

internal fn Gripper.fits(self, opening: F64) -> Bool { @min_opening <= opening <= @max_opening }

// How far a placement gets through the limits, which are taken in this order. One that holds only
// by rounding seems to be inside the cone, but is worse than any honest miss.
pub type Standing = only_by_rounding | outside_cone | outside_stroke | near_corner | within_limits

internal fn Gripper.standing(self, outline: Outline, placement: Placement) -> Standing {
  if placement.holds_only_by_rounding(outline) { return :only_by_rounding }
  if not placement.is_in_cone() { return :outside_cone }
  if not @fits(placement.opening) { return :outside_stroke }

  is_clear =
    outline.is_clear(placement.first, @clearance) and outline.is_clear(placement.second, @clearance)
  if is_clear { :within_limits } else { :near_corner }
}

// Four questions lead up to a grasp, and each is stricter than the one before:
// 1. `meets_cone_and_stroke` reads just the margin and the opening.
// 2. `meets_every_limit` adds rounding and the clearance. The gradient steps stop here.
// 3. `meets_every_limit_outside_cuts` adds that no jaw is shut in. The search stops here.
// 4. `is_grasp` adds that no jaw is on a loop. Only such a placement is returned to a caller.

internal fn Gripper.meets_cone_and_stroke(self, placement: Placement) -> Bool {
  placement.is_in_cone() and @fits(placement.opening)
}

internal fn Gripper.meets_every_limit(self, outline: Outline, placement: Placement) -> Bool {
  // The steps ask this at every try, and the cheaper question settles most of them.
  @meets_cone_and_stroke(placement) and @standing(outline, placement) == :within_limits
}

// The search asks this and not `is_grasp`, because it treats cuts and loops differently. A cut is
// how a sound part's window is drawn, so it searches on. A loop is a fault in the outline, so it
// stops there, and `refine` reports it.
internal fn Gripper.meets_every_limit_outside_cuts(
  self,
  outline: Outline,
  placement: Placement,
) -> Bool {
  @meets_every_limit(outline, placement)
    and not outline.is_shut_in(placement.first)
    and not outline.is_shut_in(placement.second)
}

internal fn Gripper.is_grasp(self, outline: Outline, placement: Placement) -> Bool {
  @meets_every_limit(outline, placement) and placement.buried_contact(outline) is none
}

// Returns the first contact whose jaw would be on a loop or in a cut, if there is one.
internal fn Placement.buried_contact(self, outline: Outline) -> Contact? {
  if not outline.is_on_surface(@first) { return @first }
  if not outline.is_on_surface(@second) { return @second }
  none
}
