// Refines a two-jaw grasp on a flat part, by sliding the contacts along its outline.

pub module

must not panic
must terminate

import ./gripper as grippers
import ./outline as outlines
import ./plane
import ./rules {
  distance, grips, holds_only_by_rounding, is_friction, is_length, is_one_point, is_stroke,
  keeps_clear, margin, margin_is_exact, off_normal, off_stroke,
}
import ./search { search }
import ./squaring { square_up }

pub type Point = plane.Point
pub type Outline = outlines.Outline
pub type OutlineError = outlines.OutlineError
pub type Position = outlines.Position
pub type Contact = outlines.Contact
pub type Gripper = grippers.Gripper
pub type GripperError = grippers.GripperError
pub type Placement = grippers.Placement

// Two contacts that hold, and are clear of the corners. Only `refine` makes one.
pub type Grasp {
  pub readonly first: Contact,
  pub readonly second: Contact,
  // The distance between the contacts.
  pub readonly opening: F64,
  // The angle in radians that the worse contact has left inside its friction cone.
  pub readonly margin: F64,
  // Whether squaring was asked for, and the contacts are now in the middle of their sides' overlap.
  pub readonly is_squared: Bool,
}

pub type Limit = friction_cone | stroke | clearance

// The steps ended without a grasp, and `nearest` is the best that they reached. If the limit is
// :stroke, it's inside the friction cone and its opening is wrong. If it's :clearance, the opening
// fits too, but a contact is too near a corner.
pub data Stall { limit: Limit, nearest: Placement }

Stall is Shown {
  fn text(self) -> Text {
    match @limit {
      :friction_cone =>
        "stalled {(-@nearest.margin).to_degrees().to_fixed(2)} degrees outside the friction cone"
      :stroke => "stalled at an opening of {@nearest.opening}, outside the stroke"
      :clearance => "stalled with a contact too near a corner"
    }
  }
}

// Both starting contacts are at one point, to within rounding, so there is no line between them to
// measure from.
pub data SameStart {}

SameStart is Shown {
  fn text(self) -> Text { "the two starting contacts are at the same point" }
}

// The steps ended on a loop where the outline crosses itself, so that a jaw at `contact` would be
// inside the part, or the only contacts that held had it in a cut of no width. Other starting
// contacts may still find a grasp.
pub data OnLoop { contact: Contact }

OnLoop is Shown {
  fn text(self) -> Text {
    "({@contact.point.x}, {@contact.point.y}) is on a loop where the outline crosses itself"
  }
}

// Slides two rough contacts along the outline, and returns the first grasp that holds. The search
// is local, so after a Stall, other starting contacts may still find one. With `squared`, a grasp
// on parallel straight sides then moves to the middle of their overlap, if that's a grasp too and
// the clearance is free behind each jaw.
pub fn refine(
  outline: Outline,
  first: Position,
  second: Position,
  gripper: Gripper,
  squared: Bool = false,
) -> Grasp fails Stall | OnLoop | SameStart | GripperError {
  spec first_start = outline.contact(first)
  spec second_start = outline.contact(second)
  spec start_margin = margin(first_start, second_start, gripper.friction)
  spec start_by_rounding =
    holds_only_by_rounding(outline, first_start, second_start, gripper.friction)
  spec start_in_cone = start_margin >= 0.0 and not start_by_rounding
  spec start_holds = start_in_cone
    and gripper.min_opening <= distance(first_start, second_start) <= gripper.max_opening
  spec can_grip =
    is_friction(gripper.friction) and is_stroke(gripper.min_opening, gripper.max_opening)
  spec is_valid_gripper = can_grip and is_length(gripper.clearance)
  spec is_apart = not is_one_point(outline, first_start, second_start)
  spec reached = search(outline, gripper, gripper.place(first_start, second_start))

  // Bad input is refused for its own reason, and good input is always searched.
  claim (fails :bad_friction) == not is_friction(gripper.friction)
  claim (fails :bad_stroke) == (is_friction(gripper.friction) and not can_grip)
  claim (fails :bad_clearance) == (can_grip and not is_valid_gripper)
  claim (fails SameStart {}) == (is_valid_gripper and not is_apart)

  // A grasp won't slip: each contact is inside its cone, and not only by rounding.
  claim if succeeds {
    off_normal(result.first, result.second) <= gripper.friction.atan()
      and off_normal(result.second, result.first) <= gripper.friction.atan()
  }

  claim if succeeds {
    not holds_only_by_rounding(outline, result.first, result.second, gripper.friction)
  }

  // The same in other terms: neither jaw pulls, and by Coulomb's law, neither slips.
  tested claim if succeeds {
    grips(result.first, result.second, gripper.friction)
      and grips(result.second, result.first, gripper.friction)
  }

  // A grasp fits the stroke.
  claim if succeeds { gripper.min_opening <= result.opening <= gripper.max_opening }

  // A grasp keeps both jaws clear of the corners.
  claim if succeeds {
    keeps_clear(outline, result.first, gripper.clearance)
      and keeps_clear(outline, result.second, gripper.clearance)
  }

  // A grasp has no jaw on a loop or in a cut, and an OnLoop names a contact that does.
  claim if succeeds {
    outline.is_on_surface(result.first) and outline.is_on_surface(result.second)
  }

  claim if fails OnLoop { contact } { outline.has(contact) and not outline.is_on_surface(contact) }

  // The contacts of a grasp or a stall are the outline's, and the numbers are theirs.
  claim if succeeds { outline.has(result.first) and outline.has(result.second) }
  claim if succeeds { result.opening == distance(result.first, result.second) }
  claim if succeeds {
    result.margin == margin(result.first, result.second, gripper.friction)
  }

  claim if fails Stall { nearest, .. } { nearest.is_on(outline, gripper) }

  // Starts that are already a grasp are returned where they are, unless they're squared.
  claim if is_valid_gripper
      and is_apart
      and outline.is_on_surface(first_start)
      and outline.is_on_surface(second_start)
      and start_holds
      and keeps_clear(outline, first_start, gripper.clearance)
      and keeps_clear(outline, second_start, gripper.clearance) {
    succeeds
      and if not result.is_squared {
        identical(result.first, first_start) and identical(result.second, second_start)
      }
  }

  // A stall names the first limit that its nearest miss doesn't meet.
  claim if fails Stall { limit, nearest } {
    (limit != :friction_cone)
      == (margin(nearest.first, nearest.second, gripper.friction) >= 0.0
        and not holds_only_by_rounding(outline, nearest.first, nearest.second, gripper.friction))
  }

  claim if fails Stall { limit: :stroke, nearest } {
    not (gripper.min_opening <= nearest.opening <= gripper.max_opening)
  }

  claim if fails Stall { limit: :clearance, nearest } {
    gripper.min_opening <= nearest.opening <= gripper.max_opening
      and not (keeps_clear(outline, nearest.first, gripper.clearance)
        and keeps_clear(outline, nearest.second, gripper.clearance))
  }

  claim if fails Stall { limit: :clearance, .. } { not outline.corners.is_empty() }

  // A stall's nearest miss is no worse than the starts: as to rounding, then the cone, then the
  // stroke. If the starts met all of those, only the clearance can be the limit.
  claim if fails Stall { nearest, .. } and not start_by_rounding {
    not holds_only_by_rounding(outline, nearest.first, nearest.second, gripper.friction)
  }

  claim if fails Stall { limit: :friction_cone, nearest } and not start_by_rounding {
    start_margin.is_nan() or start_margin <= nearest.margin < 0.0
  }

  claim if fails Stall { limit: :stroke, nearest } and start_in_cone {
    not (off_stroke(nearest.opening, gripper.min_opening, gripper.max_opening)
      > off_stroke(distance(first_start, second_start), gripper.min_opening, gripper.max_opening))
  }

  claim if fails Stall { limit, .. } and start_holds { limit == :clearance }

  // A grasp is squared only if that's asked for, and never moved to where the part is found less
  // than the clearance behind a jaw.
  claim if succeeds and result.is_squared { squared }
  claim if succeeds
      and not identical((result.first, result.second), (reached.first, reached.second)) {
    outline.has_room_behind(result.first, gripper.clearance)
      and outline.has_room_behind(result.second, gripper.clearance)
  }

  // What the search reached decides how a call ends, so `asking_is_safe` can compare two calls.
  claim (fails Stall { .. })
    == (is_valid_gripper and is_apart and not gripper.meets_every_limit(outline, reached))
  claim if fails Stall { nearest, .. } { identical(nearest, reached) }
  claim if fails OnLoop { contact } {
    identical(
      contact,
      if outline.is_on_surface(reached.first) { reached.second } else { reached.first },
    )
  }

  claim if succeeds {
    outline.is_on_surface(reached.first)
      and outline.is_on_surface(reached.second)
      and result.first.position.segment == reached.first.position.segment
      and result.second.position.segment == reached.second.position.segment
  }

  claim if succeeds and not result.is_squared {
    identical(
      (result.first, result.second, result.opening, result.margin),
      (reached.first, reached.second, reached.opening, reached.margin),
    )
  }

  gripper.check()
  start = gripper.place(outline.contact(first), outline.contact(second))
  if outline.is_same_point(start.first.point, start.second.point) { fail SameStart {} }

  prove outline.has(start.first) and outline.has(start.second)
  found = search(outline, gripper, start)
  match gripper.standing(outline, found) {
    :only_by_rounding | :outside_cone => fail Stall { limit: :friction_cone, nearest: found }
    :outside_stroke => fail Stall { limit: :stroke, nearest: found }
    :near_corner => fail Stall { limit: :clearance, nearest: found }
    :within_limits => {}
  }

  if found.buried_contact(outline) is some(contact) { fail OnLoop { contact } }

  square = if squared { square_up(outline, gripper, found) } else { none }
  held = square else found
  proof margin_is_exact(
    gripper.friction.atan(),
    off_normal(held.first, held.second),
    off_normal(held.second, held.first),
  )
  Grasp {
    first: held.first,
    second: held.second,
    opening: held.opening,
    margin: held.margin,
    is_squared: square is not none,
  }
}

// Asking for squaring never costs a grasp, changes a failure or moves a contact to another side,
// and a grasp that it doesn't square is left as it was.
pub proof fn asking_is_safe(outline: Outline, first: Position, second: Position, gripper: Gripper) {
  claim if refine(outline, first, second, gripper) returns plain {
    refine(outline, first, second, gripper, squared: true) returns asked
      and asked.first.position.segment == plain.first.position.segment
      and asked.second.position.segment == plain.second.position.segment
      and (asked.is_squared or identical(asked, plain))
  }

  claim if refine(outline, first, second, gripper) fails failure {
    refine(outline, first, second, gripper, squared: true) fails same and identical(same, failure)
  }
}
