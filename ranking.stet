// Says which of two placements is nearer to a grasp.

import ./gripper { Gripper, Placement }
import ./outline { Outline }
import ./rules { off_stroke }

// Says whether a placement should replace another. It has to keep the limits that the other meets,
// and do better at the first that it misses. One that holds only by rounding replaces nothing.
pub fn is_nearer(
  outline: Outline,
  gripper: Gripper,
  placement: Placement,
  than: Placement,
) -> Bool {
  does_better = match gripper.standing(outline, than) {
    :only_by_rounding => not placement.margin.is_nan()
    :outside_cone => placement.margin > than.margin
    :outside_stroke =>
      placement.is_in_cone() and stroke_gap(gripper, placement) < stroke_gap(gripper, than)
    :near_corner => gripper.meets_cone_and_stroke(placement)
      and least_room(outline, placement) > least_room(outline, than)
    :within_limits => gripper.meets_every_limit_outside_cuts(outline, placement)
  }

  does_better and not placement.holds_only_by_rounding(outline)
}

// Returns how far the opening is outside the stroke, which is 0 or less if it fits.
fn stroke_gap(gripper: Gripper, placement: Placement) -> F64 {
  max(gripper.min_opening - placement.opening, placement.opening - gripper.max_opening)
}

fn least_room(outline: Outline, placement: Placement) -> F64 {
  min(outline.room_at(placement.first), outline.room_at(placement.second))
}

// A placement keeps each limit that another has met, and is no further from the first that it
// hasn't. One that holds only by rounding sets no standard, and meets none.
pub spec fn is_no_worse(
  outline: Outline,
  gripper: Gripper,
  placement: Placement,
  than: Placement,
) -> Bool {
  than.holds_only_by_rounding(outline)
    or (not placement.holds_only_by_rounding(outline) and keeps_limits(gripper, placement, than))
}

spec fn keeps_limits(gripper: Gripper, placement: Placement, than: Placement) -> Bool {
  (if than.margin < 0.0 { placement.margin >= than.margin })
    and (if gripper.meets_cone_and_stroke(than) { gripper.meets_cone_and_stroke(placement) })
    and if than.is_in_cone() {
      placement.is_in_cone()
        and (gripper.meets_cone_and_stroke(placement) or is_no_further(gripper, placement, than))
    }
}

spec fn is_no_further(gripper: Gripper, placement: Placement, than: Placement) -> Bool {
  identical(placement.opening, than.opening)
    or off_stroke(placement.opening, gripper.min_opening, gripper.max_opening)
      < off_stroke(than.opening, gripper.min_opening, gripper.max_opening)
}
