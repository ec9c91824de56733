// Slides two contacts by gradient steps until they meet a gripper's limits, or the steps stall.

import ./gripper { Gripper, Placement }
import ./objective { Aim, Jaw, Objective, Pair }
import ./outline { Outline }

// No step is longer than this many laps, so that the contacts follow the outline and don't leap to
// a far side of the part.
const longest_step = 1.0 / 32.0

// A step of fewer laps than this is lost in rounding.
const shortest_step = 1e-17

// A step that saves less than this share of the cost has made no progress.
const least_progress = 1e-6

// A step must save this share of what the gradient promised, or it has overshot (Armijo's rule).
const least_yield = 0.1

const first_damping = 1e-2

// On a thin part, sliding both contacts can be less stiff than sliding one by the square of the
// floats' precision. Any more damping than that would make them crawl.
const least_damping = 1e-32

// Each try at a step quadruples the damping, so after this many, even the least has overflowed.
const most_tries = 566

// Steps that haven't arrived after this many may be crawling.
const patience = 64

// On an outline with corners, that many steps must save this share of the cost. Its search has up
// to nine starts, some at the very tip of any spike, and would otherwise often crawl for seconds.
const least_headway = 1e-2

// Steps can crawl for seconds and still make headway. So on an outline with corners, each approach
// to a grasp gets this many tries at a step. A search makes up to 18 approaches, and a try takes
// under a microsecond, which keeps a call well within a quarter of a second.
const tries_per_approach = 4000

// What the descents of one approach may still spend, which also chooses their rule for stopping.
pub type Effort = unlimited | tries_left(Size)

// Outlines with no corners must keep their answers to the last digit, so their steps have no limit.
pub fn Effort.new(outline: Outline) -> Effort {
  if outline.corners.is_empty() { :unlimited } else { :tries_left(tries_per_approach) }
}

// Uses up one try, or returns false if there are none left.
fn Effort.spend(edit self) -> Bool {
  :tries_left(left) = self else return true
  if left == 0 { return false }

  self = :tries_left(left - 1)
  true
}

type Descent { aim: Aim, placement: Placement, objective: Objective, damping: F64 = first_damping }

// Returns the first placement that meets every limit, or else the one where the steps stalled or
// ran out.
pub fn descend(
  outline: Outline,
  gripper: Gripper,
  start: Placement,
  inset: F64,
  edit effort: Effort,
) -> Placement {
  claim if start.is_on(outline, gripper) { result.is_on(outline, gripper) }

  aim = Aim(gripper, inset)
  descent = Descent { aim, placement: start, objective: Objective(outline, start, aim) }
  match effort {
    :unlimited => descent.until_stalled(outline, gripper)
    :tries_left(_) => descent.until_crawling(outline, gripper, edit effort)
  }
}

// The rule for an outline with no corners, which steps for as long as each step makes progress. Any
// change here would change answers that must be kept.
fn Descent.until_stalled(self, outline: Outline, gripper: Gripper) -> Placement {
  claim if @placement.is_on(outline, gripper) { result.is_on(outline, gripper) }

  var descent = self, effort = Effort.unlimited, height = @height(), steps = 0
  while not gripper.meets_every_limit(outline, descent.placement) {
    decreases (height.0, height.1)

    before = descent
    descent = before.stepped(outline, gripper, edit effort) else break
    steps = (steps + 1) % patience
    if steps == 0 {
      descent = descent.stepped_singly(outline, gripper, edit effort)
    }

    // Without this variable, `stet add` tells users that this loop and the next may not end.
    next_height = descent.height()
    if next_height >= height or descent.has_stalled_since(before) { break }

    height = next_height
  }

  descent.placement
}

// The rule for an outline with corners, which also gives up on steps that make too little headway,
// or that have used up their tries.
fn Descent.until_crawling(
  self,
  outline: Outline,
  gripper: Gripper,
  edit effort: Effort,
) -> Placement {
  claim if @placement.is_on(outline, gripper) { result.is_on(outline, gripper) }

  var descent = self, height = @height(), steps = 0, earlier_cost = @objective.cost
  while not gripper.meets_every_limit(outline, descent.placement) {
    decreases (height.0, height.1)

    before = descent
    descent = before.stepped(outline, gripper, edit effort) else before
    steps = (steps + 1) % patience

    // A contact that has run up against a corner stops both, though the other could go on.
    if steps == 0 or descent.has_stalled_since(before) {
      descent = descent.stepped_singly(outline, gripper, edit effort)
    }

    if steps == 0 {
      if descent.objective.cost > earlier_cost * (1.0 - least_headway) { break }
      earlier_cost = descent.objective.cost
    }

    next_height = descent.height()
    if next_height >= height or descent.has_stalled_since(before) { break }

    height = next_height
  }

  descent.placement
}

// Ranks a descent by its cost, and then by its damping, since the bits of floats that aren't
// negative are in the same order as their values. The steps go on only while this falls, so
// rounding can't send them round in a circle.
fn Descent.height(self) -> (u64, u64) { (@objective.cost.bits(), @damping.bits()) }

// While the damping is still falling, a step that saves little may be followed by longer ones.
fn Descent.has_stalled_since(self, before: Descent) -> Bool {
  @objective.cost >= before.objective.cost * (1.0 - least_progress) and @damping >= before.damping
}

// Tries shorter and shorter steps, and takes the first that meets every limit or lowers the cost.
fn Descent.stepped(self, outline: Outline, gripper: Gripper, edit effort: Effort) -> Descent? {
  claim if result is some(next) { next.placement.is_on(outline, gripper) }

  var damping = @damping
  for _ in 0..most_tries {
    step = shortened(try @objective.step(damping))
    if step.largest() < shortest_step or not effort.spend() { return none }

    placement = gripper.place(
      outline.slide(@placement.first, step.first),
      outline.slide(@placement.second, step.second),
    )

    objective = Objective(outline, placement, @aim)
    promised = -@objective.gradient.dot(step)
    if gripper.meets_every_limit(outline, placement)
        or @objective.cost - objective.cost >= least_yield * promised {
      return Descent { aim: @aim, placement, objective, damping: max(damping / 4.0, least_damping) }
    }

    damping *= 4.0
  }

  none
}

// Gives each contact a step of its own. One that sits on a very sharp bend needs so much damping
// that the other hardly moves when they step together.
fn Descent.stepped_singly(
  self,
  outline: Outline,
  gripper: Gripper,
  edit effort: Effort,
) -> Descent {
  claim if @placement.is_on(outline, gripper) { result.placement.is_on(outline, gripper) }

  var best = self
  for jaw in Jaw.all {
    if gripper.meets_every_limit(outline, best.placement) { break }

    alone = Descent { ..best, objective: best.objective.sliding_only(jaw), damping: first_damping }
    if alone.stepped(outline, gripper, edit effort) is some(next) {
      best = Descent { ..next, damping: @damping }
    }
  }

  best
}

// Returns a step in the same direction that is no longer than `longest_step`.
fn shortened(step: Pair) -> Pair {
  claim if step.first.is_finite() and step.second.is_finite() {
    result.first.is_finite() and result.second.is_finite()
  }

  if step.largest() > longest_step { step * (longest_step / step.largest()) } else { step }
}
