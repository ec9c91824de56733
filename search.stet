// Chooses where to look for a grasp.
//
// An outline with no corners has one stage, which is to follow the gradient from the start. With
// corners, the stages are these, and the search ends once it meets every limit outside any cut:
// 1. Keep the start as it is.
// 2. Try the start's own sides.
// 3. Try the sides that are round a corner from those.
// 4. Ease the nearest miss off a corner, and then the start.
//
// Each stage is given `best`, the best placement so far, and replaces it only with a better one.

import ./approach { follow }
import ./flats { Flats }
import ./gripper { Gripper, Placement }
import ./moves { detours, eased, off_corner }
import ./objective { insets }
import ./outline { Outline }
import ./ranking { is_nearer, is_no_worse }

// Returns a placement that meets every limit, or else the nearest miss. On an outline with
// corners, one with a jaw shut in is returned only if no other was found.
pub fn search(outline: Outline, gripper: Gripper, start: Placement) -> Placement {
  claim if start.is_on(outline, gripper) { result.is_on(outline, gripper) }
  claim if gripper.meets_every_limit_outside_cuts(outline, start) { identical(result, start) }
  claim is_no_worse(outline, gripper, result, than: start)

  // Smooth outlines must keep their answers to the last digit, so no other stage may touch them.
  if outline.corners.is_empty() { return follow(outline, gripper, start) }

  var best = start
  if gripper.meets_every_limit_outside_cuts(outline, best) { return best }

  own = gripper.place(off_corner(outline, start.first), off_corner(outline, start.second))
  try_starts(outline, gripper, [own], edit best)
  if gripper.meets_every_limit_outside_cuts(outline, best) { return best }

  try_starts(outline, gripper, detours(outline, gripper, own), edit best)
  ease_off_corners(outline, gripper, start, edit best)
  best
}

// Tries each start in turn. Those on straight sides are solved first, since that takes no steps.
fn try_starts(outline: Outline, gripper: Gripper, starts: [Placement], edit best: Placement) {
  claim if (old best).is_on(outline, gripper)
      and every start in starts { start.is_on(outline, gripper) } {
    best.is_on(outline, gripper)
  }

  claim is_no_worse(outline, gripper, best, than: old best)

  for start in starts {
    if gripper.meets_every_limit_outside_cuts(outline, best) { return }

    solve(outline, gripper, start, edit best)
  }

  for start in starts {
    if gripper.meets_every_limit_outside_cuts(outline, best) { return }

    found = follow(outline, gripper, start)
    if is_nearer(outline, gripper, found, than: best) { best = found }
  }
}

// If both of a start's contacts are on straight sides, works out the best placement there.
fn solve(outline: Outline, gripper: Gripper, start: Placement, edit best: Placement) {
  claim if (old best).is_on(outline, gripper) { best.is_on(outline, gripper) }
  claim is_no_worse(outline, gripper, best, than: old best)

  flats = Flats.under(outline, start) else return

  // Trying without the clearance shows whether it's the limit.
  for clearance in [gripper.clearance, 0.0] {
    for inset in insets {
      found = flats.place(outline, Gripper { ..gripper, clearance }, inset) else continue
      if is_nearer(outline, gripper, found, than: best) { best = found }
      if gripper.meets_every_limit(outline, found) {
        sidestep_touch(outline, gripper, found, edit best)
        return
      }
    }
  }
}

// A jaw that was solved for may be shut in just where the outline touches itself at a point, and
// then there's room right beside it.
fn sidestep_touch(outline: Outline, gripper: Gripper, solved: Placement, edit best: Placement) {
  if not gripper.meets_every_limit_outside_cuts(outline, best) {
    try_beside(outline, gripper, solved, edit best)
  }
}

// The steps can end right on a corner, as a start can be, and with no clearance, nothing in the
// cost moves them off. If they have room to spare, a small enough move keeps them holding.
fn ease_off_corners(outline: Outline, gripper: Gripper, start: Placement, edit best: Placement) {
  claim if (old best).is_on(outline, gripper) { best.is_on(outline, gripper) }
  claim identical(best, old best) or gripper.meets_every_limit(outline, best)

  for stuck in [best, start] {
    if gripper.meets_cone_and_stroke(stuck)
        and not gripper.meets_every_limit_outside_cuts(outline, best) {
      try_beside(outline, gripper, stuck, edit best)
    }
  }
}

// The first move that `try_beside` makes is this share of the opening. Each is a quarter as long as
// the last, and after `move_count` of them, they're lost in rounding.
const longest_move = 1e-2
const move_count = 24

// Tries the placements a little way along the segments from this one, from the furthest in. One
// that has a jaw shut in is taken only in place of a miss.
fn try_beside(outline: Outline, gripper: Gripper, placement: Placement, edit best: Placement) {
  claim if (old best).is_on(outline, gripper) { best.is_on(outline, gripper) }
  claim identical(best, old best) or gripper.meets_every_limit(outline, best)

  for i in 0..move_count {
    distance = placement.opening * longest_move * F64(0.25).powi(i)
    first = eased(outline, placement.first, distance) else continue
    second = eased(outline, placement.second, distance) else continue
    moved = gripper.place(first, second)
    if gripper.meets_every_limit_outside_cuts(outline, moved) {
      best = moved
      return
    }

    if gripper.meets_every_limit(outline, moved) and not gripper.meets_every_limit(outline, best) {
      best = moved
    }
  }
}
