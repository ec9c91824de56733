// The cost that the gradient steps bring down, and the step that its gradient suggests.

import extra/dual { Dual }
import ./gripper { Gripper, Placement, tilt }
import ./outline { Outline }

// A number for each contact, such as how many laps to slide it.
pub data Pair { first: F64, second: F64 }
pub Pair is vector

pub fn Pair.dot(self, other: Pair) -> F64 { @first * other.first + @second * other.second }

pub fn Pair.largest(self) -> F64 { max(@first.abs(), @second.abs()) }

// A number, with its derivatives with respect to sliding the first contact and the second.
type Sloped = Dual<F64, 2>

// The limits that the steps aim for. They lie inside the gripper's own, since steps that aimed at
// the very edge would close in on it from outside and never arrive.
pub data Aim { max_tilt: F64, min_opening: F64, max_opening: F64 }

// A wide stroke's limits are moved by no more than about this share of themselves.
const max_stroke_inset = 0.1

// An `inset` of 0 aims at the gripper's limits, and one of 1 at the axis of its friction cone.
pub fn Aim.new(gripper: Gripper, inset: F64) -> Aim {
  Gripper { min_opening, max_opening, .. } = gripper
  half_stroke = if min_opening > 0.0 {
    (max_opening / min_opening).ln() / 2.0
  } else {
    F64.infinity()
  }

  factor = (inset * min(half_stroke, max_stroke_inset)).exp()
  Aim {
    max_tilt: gripper.friction_angle() * (1.0 - inset),
    min_opening: min_opening * factor,
    max_opening: max_opening / factor,
  }
}

fn Aim.cone_miss(self, angle: Sloped) -> Sloped {
  if angle.v > @max_tilt {
    angle - @max_tilt
  } else if angle.v < -@max_tilt {
    angle + @max_tilt
  } else {
    Sloped(0.0)
  }
}

// A ratio has no unit, so it weighs the same against the angles whatever the part's size.
fn Aim.stroke_miss(self, opening: Sloped) -> Sloped {
  if opening.v > @max_opening { return (opening / @max_opening).ln() }
  if opening.v < @min_opening { return (opening / @min_opening).ln() }
  Sloped(0.0)
}

// The cost is half the sum of the squares of how far the two tilts and the opening miss their aim.
// `curvature` and `coupling` are the diagonal and the other entry of the Gauss-Newton estimate of
// its second derivatives.
pub data Objective { cost: F64, gradient: Pair, curvature: Pair, coupling: F64 }

pub fn Objective.new(outline: Outline, placement: Placement, aim: Aim) -> Objective {
  [first_slide, second_slide] = Dual.variables([0.0, 0.0])
  (first, first_normal) = outline.nudge(placement.first, first_slide)
  (second, second_normal) = outline.nudge(placement.second, second_slide)
  misses = [
    aim.cone_miss(tilt(first_normal, first, second)),
    aim.cone_miss(tilt(second_normal, second, first)),
    aim.stroke_miss((second - first).length()),
  ]

  var cost = Sloped(0.0), curvature = Pair { first: 0.0, second: 0.0 }, coupling = 0.0
  for miss in misses {
    [by_first, by_second] = miss.d
    cost += miss * miss / 2.0
    curvature += Pair { first: by_first * by_first, second: by_second * by_second }
    coupling += by_first * by_second
  }

  Objective {
    cost: cost.v,
    gradient: Pair { first: cost.d[0], second: cost.d[1] },
    curvature,
    coupling,
  }
}

// Returns a step against the gradient, scaled by the curvature (Levenberg's method). On a long thin
// part, an unscaled step would zigzag for thousands of steps, since sliding one contact changes the
// cost far faster than sliding both. More `damping` gives a shorter step, nearer to the steepest
// way down. Returns none where the cost is flat or isn't finite.
pub fn Objective.step(self, damping: F64) -> Pair? {
  total = @curvature.first + @curvature.second
  slope = @gradient / total
  diagonal = @curvature / total + Pair { first: damping, second: damping }
  coupling = @coupling / total

  step = Pair {
    first: coupling * slope.second - diagonal.second * slope.first,
    second: coupling * slope.first - diagonal.first * slope.second,
  } / (diagonal.first * diagonal.second - coupling * coupling)

  if step.first.is_finite() and step.second.is_finite() { step } else { none }
}
