// Chooses where to look for a grasp.

import ./approach { follow }
import ./flats { Flats }
import ./gripper { Gripper, Placement }
import ./moves { detours, eased, off_corner }
import ./objective { insets }
import ./outline { Outline }
import ./ranking { is_nearer, is_no_worse }

// The first move that `ease` tries is this share of the opening. Each is a quarter as long as the
// last, and after `ease_count` of them, they're lost in rounding.
const longest_ease = 1e-2
const ease_count = 24

// Returns a placement that meets every limit, or else the nearest miss. On an outline with
// corners, one with a jaw shut in is returned only if no other was found.
pub fn search(outline: Outline, gripper: Gripper, start: Placement) -> Placement {
  claim if start.is_on(outline, gripper) { result.is_on(outline, gripper) }
  claim if gripper.meets_every_limit_outside_cuts(outline, start) { identical(result, start) }
  claim is_no_worse(outline, gripper, result, than: start)

  if outline.corners.is_empty() { return follow(outline, gripper, start) }
  if gripper.meets_every_limit_outside_cuts(outline, start) { return start }

  own = gripper.place(off_corner(outline, start.first), off_corner(outline, start.second))
  found = best_from(outline, gripper, [own], start)
  if gripper.meets_every_limit_outside_cuts(outline, found) { return found }

  best = best_from(outline, gripper, detours(outline, gripper, own), found)

  // The steps can end right on a corner, and with no clearance, nothing in the cost moves them off.
  ease(outline, gripper, start, before: ease(outline, gripper, best, before: best))
}

// Moves contacts that hold a little way along their segments, to where they're usable. If they
// have room to spare, a small enough move keeps them inside the cone and the stroke. Returns what
// was found before, if that's usable or no move does better.
fn ease(outline: Outline, gripper: Gripper, held: Placement, before: Placement) -> Placement {
  claim if before.is_on(outline, gripper) { result.is_on(outline, gripper) }
  claim identical(result, before) or gripper.meets_every_limit(outline, result)

  if not gripper.meets_cone_and_stroke(held)
      or gripper.meets_every_limit_outside_cuts(outline, before) {
    return before
  }

  var best = before
  for i in 0..ease_count {
    distance = held.opening * longest_ease * F64(0.25).powi(i)
    first = eased(outline, held.first, distance) else continue
    second = eased(outline, held.second, distance) else continue
    moved = gripper.place(first, second)
    if gripper.meets_every_limit_outside_cuts(outline, moved) { return moved }
    if gripper.meets_every_limit(outline, moved) and not gripper.meets_every_limit(outline, best) {
      best = moved
    }
  }

  best
}

// Returns the first grasp that any of the starts leads to, or else the nearest miss, counting one
// that was found before. Straight sides are tried first, since they take no steps.
fn best_from(
  outline: Outline,
  gripper: Gripper,
  starts: [Placement],
  miss: Placement,
) -> Placement {
  claim if miss.is_on(outline, gripper)
      and every start in starts { start.is_on(outline, gripper) } {
    result.is_on(outline, gripper)
  }

  claim is_no_worse(outline, gripper, result, than: miss)

  var best = miss
  for start in starts { best = solve(outline, gripper, start, best) }
  for start in starts {
    if gripper.meets_every_limit_outside_cuts(outline, best) { break }

    found = follow(outline, gripper, start)
    if is_nearer(outline, gripper, found, than: best) { best = found }
  }

  best
}

// If both rough contacts are on straight sides, works out the best placement there. Returns that,
// unless what was found before is usable or is as near to a grasp.
fn solve(outline: Outline, gripper: Gripper, rough: Placement, before: Placement) -> Placement {
  claim if before.is_on(outline, gripper) { result.is_on(outline, gripper) }
  claim is_no_worse(outline, gripper, result, than: before)

  if gripper.meets_every_limit_outside_cuts(outline, before) { return before }

  flats = Flats.under(outline, rough) else return before
  var best = before

  // Trying without the clearance shows whether it's the limit.
  for clearance in [gripper.clearance, 0.0] {
    for inset in insets {
      found = flats.place(outline, Gripper { ..gripper, clearance }, inset) else continue
      if is_nearer(outline, gripper, found, than: best) { best = found }

      // If the outline touches a jaw's place at just a point, there's room right beside it.
      if gripper.meets_every_limit(outline, found) {
        return ease(outline, gripper, found, before: best)
      }
    }
  }

  best
}
