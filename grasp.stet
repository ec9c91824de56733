// Refines a two-jaw grasp on a flat part, by sliding the contacts along its outline.

pub module

import ./gripper as grippers
import ./outline as outlines
import ./plane
import ./rules { distance, grips, margin, margin_is_exact, off_normal }
import ./search { search }

pub type Point = plane.Point
pub type Outline = outlines.Outline
pub type OutlineError = outlines.OutlineError
pub type Position = outlines.Position
pub type Contact = outlines.Contact
pub type Gripper = grippers.Gripper
pub type GripperError = grippers.GripperError
pub type Placement = grippers.Placement

// Two contacts that hold. Only `refine` makes one.
pub type Grasp {
  pub readonly first: Contact,
  pub readonly second: Contact,
  // The distance between the contacts.
  pub readonly opening: F64,
  // The angle in radians that the worse contact has left inside its friction cone.
  pub readonly margin: F64,
}

pub type Limit = friction_cone | stroke

// The steps ended without a grasp, and `nearest` is the best that they reached. If the limit is
// :stroke, it's inside the friction cone and only its opening is wrong.
pub data Stall { limit: Limit, nearest: Placement }

Stall is Shown {
  fn text(self) -> Text {
    match @limit {
      :friction_cone =>
        "stalled {(-@nearest.margin).to_degrees().to_fixed(2)} degrees outside the friction cone"
      :stroke => "stalled at an opening of {@nearest.opening}, outside the stroke"
    }
  }
}

// Both starting contacts are at one point, to within rounding, so there is no line between them to
// measure from.
pub data SameStart {}

SameStart is Shown {
  fn text(self) -> Text { "the two starting contacts are at the same point" }
}

// Slides two rough contacts along the outline, and returns the first grasp that holds. The search
// is local, so after a Stall, other starting contacts may still find one.
pub fn refine(outline: Outline, first: Position, second: Position, gripper: Gripper) -> Grasp
    fails Stall | SameStart | GripperError {
  claim if succeeds {
    off_normal(result.first, result.second) <= gripper.friction.atan()
      and off_normal(result.second, result.first) <= gripper.friction.atan()
  }

  claim if succeeds { gripper.min_opening <= result.opening <= gripper.max_opening }
  claim if succeeds { outline.has(result.first) and outline.has(result.second) }
  claim if succeeds { result.opening == distance(result.first, result.second) }
  claim if succeeds {
    result.margin == margin(result.first, result.second, gripper.friction)
  }

  claim if fails Stall { nearest, .. } { nearest.is_on(outline, gripper) }

  // The limit that a stall names is one that its contacts really miss.
  claim if fails Stall { limit, nearest } {
    (limit == :stroke) == (margin(nearest.first, nearest.second, gripper.friction) >= 0.0)
  }

  claim if fails Stall { limit: :stroke, nearest } {
    not (gripper.min_opening <= nearest.opening <= gripper.max_opening)
  }

  // Neither jaw pulls, and by Coulomb's law, neither slips. The 1e-12 allows for rounding.
  tested claim if succeeds {
    grips(result.first, result.second, gripper.friction)
      and grips(result.second, result.first, gripper.friction)
  }

  gripper.check()
  start = gripper.place(outline.contact(first), outline.contact(second))
  if outline.is_same_point(start.first.point, start.second.point) { fail SameStart {} }

  prove outline.has(start.first) and outline.has(start.second)
  found = search(outline, gripper, start)
  if not found.is_in_cone() { fail Stall { limit: :friction_cone, nearest: found } }
  if not gripper.fits(found.opening) { fail Stall { limit: :stroke, nearest: found } }

  proof margin_is_exact(
    gripper.friction.atan(),
    off_normal(found.first, found.second),
    off_normal(found.second, found.first),
  )
  Grasp { first: found.first, second: found.second, opening: found.opening, margin: found.margin }
}
