// Follows the gradient from one start, and chooses what each run of steps aims for.

import ./descent { Effort, descend }
import ./gripper { Gripper, Placement }
import ./objective { insets }
import ./outline { Outline }
import ./ranking { is_nearer, is_no_worse }

// A slide of this many laps is small, but enough to leave a line of symmetry.
const shake = 1e-3

// Returns a placement that meets every limit, or else the nearest miss, along any kind of side.
pub fn follow(outline: Outline, gripper: Gripper, start: Placement) -> Placement {
  claim if start.is_on(outline, gripper) { result.is_on(outline, gripper) }
  claim if gripper.meets_every_limit(outline, start) { identical(result, start) }
  claim is_no_worse(outline, gripper, result, than: start)

  found = approach(outline, gripper, start)
  if gripper.meets_every_limit(outline, found) { return found }

  // The cost has no slope at a peak or a saddle either, as when the contacts are exactly opposite
  // on a symmetric part. Sliding just one of them breaks the symmetry.
  shaken = gripper.place(outline.slide(found.first, shake), found.second)
  again = approach(outline, gripper, shaken)
  if is_nearer(outline, gripper, again, than: found) { again } else { found }
}

// The cone comes first, the stroke second and the clearance last. Steps that weighed them all at
// once would stall at a compromise that misses each, and so couldn't say which was the limit.
fn approach(outline: Outline, gripper: Gripper, start: Placement) -> Placement {
  claim if start.is_on(outline, gripper) { result.is_on(outline, gripper) }
  claim if gripper.meets_every_limit(outline, start) { identical(result, start) }
  claim is_no_worse(outline, gripper, result, than: start)

  var effort = Effort(outline)
  var best = enter_cone(outline, gripper, start, insets, edit effort)
  if not best.is_in_cone() { return best }

  for i, inset in insets {
    if gripper.meets_cone_and_stroke(best) { break }

    // Reaching for the stroke may pull the contacts out of the cone, so they slide back in.
    reached = descend(outline, Gripper { ..gripper, clearance: 0.0 }, best, inset, edit effort)
    settled = enter_cone(outline, gripper, reached, insets[i..], edit effort)
    if is_nearer(outline, gripper, settled, than: best) { best = settled }
  }

  if gripper.meets_cone_and_stroke(best) {
    clear_corners(outline, gripper, best, edit effort)
  } else {
    best
  }
}

// Returns the first placement inside the cone, whatever its opening, or else the nearest to it.
fn enter_cone(
  outline: Outline,
  gripper: Gripper,
  start: Placement,
  aims: [F64],
  edit effort: Effort,
) -> Placement {
  claim if start.is_on(outline, gripper) { result.is_on(outline, gripper) }
  claim if start.is_in_cone() { identical(result, start) }
  claim if start.margin < 0.0 { result.margin >= start.margin }
  claim if result.holds_only_by_rounding(outline) { start.holds_only_by_rounding(outline) }

  any_stroke = Gripper { ..gripper, min_opening: 0.0, max_opening: F64.infinity(), clearance: 0.0 }
  var best = start
  for inset in aims {
    if best.is_in_cone() { break }

    reached = descend(outline, any_stroke, best, inset, edit effort)
    if reached.margin > best.margin and not reached.holds_only_by_rounding(outline) {
      best = reached
    }
  }

  best
}

// Slides contacts that hold away from the corners, to where they still do.
fn clear_corners(
  outline: Outline,
  gripper: Gripper,
  start: Placement,
  edit effort: Effort,
) -> Placement {
  claim if start.is_on(outline, gripper) { result.is_on(outline, gripper) }
  claim if gripper.meets_every_limit(outline, start) { identical(result, start) }
  claim if gripper.meets_cone_and_stroke(start) and not start.holds_only_by_rounding(outline) {
    gripper.meets_cone_and_stroke(result) and not result.holds_only_by_rounding(outline)
  }

  var best = start, reached = start
  for inset in insets {
    if gripper.meets_every_limit(outline, best) { break }

    reached = descend(outline, gripper, reached, inset, edit effort)
    if is_nearer(outline, gripper, reached, than: best) { best = reached }
  }

  best
}
