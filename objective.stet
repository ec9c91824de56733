// The cost that the gradient steps bring down, and the step that its gradient suggests.

import extra/dual { Dual }
import ./gripper { Gripper, Placement, tilt }
import ./outline { Outline }
import ./plane { Point, Vector }

// A number for each contact, such as how many laps to slide it.
pub data Pair { first: F64, second: F64 }
pub Pair is vector

pub fn Pair.dot(self, other: Pair) -> F64 { @first * other.first + @second * other.second }

pub fn Pair.largest(self) -> F64 { max(@first.abs(), @second.abs()) }

pub type Jaw = first | second

// A number, with its derivatives with respect to sliding the first contact and the second.
type Sloped = Dual<F64, 2>

// The limits that the steps aim for. They lie inside the gripper's own, since steps that aimed at
// the very edge would close in on it from outside and never arrive.
pub data Aim { max_tilt: F64, min_opening: F64, max_opening: F64, clearance: F64 }

// The aims that are tried in turn. The first is well inside the limits, so that a grasp tends to
// have some margin. Where that's out of reach, the later ones can still find a grasp that barely
// holds.
pub const insets = [0.5, 0.1, 1e-2, 1e-4, 0.0]

// A wide stroke's limits are moved by no more than about this share of themselves.
const max_stroke_inset = 0.1

// The clearance is raised by no more than this share of itself.
const max_clearance_inset = 0.1

// An `inset` of 0 aims at the gripper's limits, and one of 1 at the axis of its friction cone.
pub fn Aim.new(gripper: Gripper, inset: F64) -> Aim {
  Gripper { min_opening, max_opening, .. } = gripper
  half_stroke = if min_opening > 0.0 {
    (max_opening / min_opening).ln() / 2.0
  } else {
    F64.infinity()
  }

  factor = (inset * min(half_stroke, max_stroke_inset)).exp()
  Aim {
    max_tilt: gripper.friction_angle() * (1.0 - inset),
    min_opening: min_opening * factor,
    max_opening: max_opening / factor,
    clearance: gripper.clearance * (1.0 + inset * max_clearance_inset),
  }
}

fn Aim.cone_miss(self, angle: Sloped) -> Sloped {
  if angle.v > @max_tilt {
    angle - @max_tilt
  } else if angle.v < -@max_tilt {
    angle + @max_tilt
  } else {
    Sloped(0.0)
  }
}

// A ratio has no unit, so it weighs the same against the angles whatever the part's size.
fn Aim.stroke_miss(self, opening: Sloped) -> Sloped {
  if opening.v > @max_opening { return (opening / @max_opening).ln() }
  if opening.v < @min_opening { return (opening / @min_opening).ln() }
  Sloped(0.0)
}

fn Aim.clearance_miss(self, point: Vector<Sloped>, corner: Point) -> Sloped {
  room = Vector { x: point.x - corner.x, y: point.y - corner.y }.length()
  if room.v < @clearance { room / @clearance - 1.0 } else { Sloped(0.0) }
}

// Says how strongly each way of sliding the pair is resisted. That is a symmetric 2 by 2 matrix,
// and this is its triangular square root (its Cholesky factor), with rows (first, coupling) and
// (0, second). In the matrix itself, rounding would hide the easy way to slide along a thin part.
data Stiffness { first: F64 = 0.0, coupling: F64 = 0.0, second: F64 = 0.0 }

// Returns this stiffness, plus one that resists changing a number with these slopes. A Givens
// rotation folds them into the triangle.
fn Stiffness.resisting(self, slopes: Pair) -> Stiffness {
  first = norm(@first, slopes.first)
  (cos, sin) = if first == 0.0 { (1.0, 0.0) } else { (@first / first, slopes.first / first) }
  Stiffness {
    first,
    coupling: cos * @coupling + sin * slopes.second,
    second: norm(@second, cos * slopes.second - sin * @coupling),
  }
}

// Returns the square root of how strongly each contact is resisted when it slides alone.
fn Stiffness.alone(self) -> Pair { Pair { first: @first, second: norm(@coupling, @second) } }

// Returns the slide at which this stiffness balances a force.
fn Stiffness.solve(self, force: Pair) -> Pair {
  share = force.first / @first
  second = (force.second - @coupling * share) / @second / @second
  Pair { first: (share - @coupling * second) / @first, second }
}

// Slopes have no unit and stay far from overflow, so they don't need the slower `hypot`.
fn norm(a: F64, b: F64) -> F64 { (a * a + b * b).sqrt() }

fn slopes_of(number: Sloped) -> Pair { Pair { first: number.d[0], second: number.d[1] } }

// The cost is half the sum of the squares of how far the two tilts, the opening and the distances
// to the corners miss their aim. The curvature is an estimate of its second derivatives.
pub type Objective { pub readonly cost: F64, pub readonly gradient: Pair, curvature: Stiffness }

pub fn Objective.new(outline: Outline, placement: Placement, aim: Aim) -> Objective {
  [first_slide, second_slide] = Dual.variables([0.0, 0.0])
  (first, first_normal) = outline.nudge(placement.first, first_slide)
  (second, second_normal) = outline.nudge(placement.second, second_slide)
  first_tilt = tilt(first_normal, first, second)
  second_tilt = tilt(second_normal, second, first)
  stroke_miss = aim.stroke_miss((second - first).length())

  var cost = Sloped(0.0), curvature = Stiffness {}
  for miss in [aim.cone_miss(first_tilt), aim.cone_miss(second_tilt), stroke_miss] {
    cost += miss * miss / 2.0
    curvature = curvature.resisting(slopes_of(miss))
  }

  for (contact, point) in [(placement.first, first), (placement.second, second)] {
    (start, end) = outline.side_at(contact.position) else break
    for corner in [start, end] {
      miss = aim.clearance_miss(point, outline.points[corner])
      cost += miss * miss / 2.0
      curvature = curvature.resisting(slopes_of(miss))
    }
  }

  // That is the Gauss-Newton estimate, which overlooks that the opening grows with the square of
  // the tilt. Without this term, steps on a thin part would bounce from side to side of the cone.
  for angle in [first_tilt, second_tilt] {
    curvature = curvature.resisting(slopes_of(angle) * (stroke_miss.v.abs() / 2.0).sqrt())
  }

  Objective { cost: cost.v, gradient: slopes_of(cost), curvature }
}

// Returns a step against the gradient, scaled by the curvature (the Levenberg-Marquardt method). On
// a long thin part, an unscaled step would zigzag, since sliding one contact changes the cost far
// faster than sliding both. More `damping` gives a shorter step. Returns none where the cost is
// flat or isn't finite.
pub fn Objective.step(self, damping: F64) -> Pair? {
  claim if result is some(step) { step.first.is_finite() and step.second.is_finite() }

  alone = @curvature.alone()
  drag = damping.sqrt() * norm(alone.first, alone.second)
  step = @curvature
    .resisting(Pair { first: drag, second: 0.0 })
    .resisting(Pair { first: 0.0, second: drag })
    .solve(-@gradient)
  if step.first.is_finite() and step.second.is_finite() { step } else { none }
}

// Returns this objective with the other contact held still, so that its steps slide only this
// jaw's.
pub fn Objective.sliding_only(self, jaw: Jaw) -> Objective {
  Objective {
    cost: @cost,
    gradient: match jaw {
      :first => Pair { ..@gradient, second: 0.0 }
      :second => Pair { ..@gradient, first: 0.0 }
    },
    curvature: match jaw {
      :first => Stiffness { first: @curvature.alone().first }
      :second => Stiffness { second: @curvature.alone().second }
    },
  }
}
