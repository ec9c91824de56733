// A part's outline: a closed curve through control points, which is smooth except at its corners.
// This file has the type and what callers use. Each of its other jobs is a part in outline/.

part outline/points, outline/curve, outline/sides, outline/probes, outline/slides
part proofs/outline

import math { pi, tau }
import extra/dual { Elementary }
import ./plane { Point, Vector }
import ./rules {
  are_apart, ends_side, has_no_repeats, is_length, is_resolution_of, is_tolerance, keeps_clear,
  keeps_from, lists_marks, rounding_at,
}
import ./segment { Segment }

// A place on an outline. The segment may be any number, and wraps, so -1 is the last one.
pub data Position { segment: Int, fraction: F64 = 0.0 } where 0.0 <= fraction <= 1.0

// Where a jaw touches the part. The normal has length 1 and points into the part.
pub data Contact { position: Position, point: Point, normal: Point }

pub type OutlineError =
  | too_few_points
  | not_finite(Int)      // The index of a point with a NaN or an infinity.
  | too_large            // Points or distances along the outline would overflow.
  | no_area              // There is no inside for the normals to point to.
  | doubles_back(Point)  // The tip of a spike with no width, which has no normal.
  | bad_tolerance        // The tolerance is negative, infinite or NaN.
  | bad_corner(Int)      // The first of the corners that isn't the index of a control point.

OutlineError is Shown {
  fn text(self) -> Text {
    match self {
      :too_few_points => "an outline needs at least three control points, not counting repeats"
      :not_finite(index) => "control point {index} isn't finite"
      :too_large => "the outline is too large to measure"
      :no_area => "the outline encloses no area"
      :doubles_back(tip) => "the outline doubles back on itself at ({tip.x}, {tip.y})"
      :bad_tolerance => "the tolerance must be finite and at least 0"
      :bad_corner(index) => "corner {index} isn't the index of a control point"
    }
  }
}

// Segment i runs from points[i] to the next point, and the last one returns to points[0].
pub type Outline {
  pub readonly points: List<Point>,
  // The indexes of the points that are corners, rising.
  pub readonly corners: List<Int>,
  is_corner: List<Bool>,
  segments: List<Segment>,
  is_clockwise: Bool,
  // Points that are no further apart than this differ only by rounding.
  internal readonly resolution: F64,
  // The sum of the chords' lengths. Slides are measured in laps of this, so that they don't depend
  // on the part's size or on how closely its points are spaced.
  perimeter: F64,
  // Segment i runs from lap marks[i] to marks[i + 1], and the marks rise from 0 to exactly 1.
  marks: List<F64>,
} where points.size >= 3 and segments.size == points.size and marks.size == points.size + 1
  claim is_resolution_of(@resolution, @points)
  claim @is_corner.size == @points.size and lists_marks(@corners, @is_corner)
  claim @marks[0] == 0.0 and @marks[@points.size] == 1.0
  claim every mark in @marks { 0.0 <= mark <= 1.0 }

// Makes the curve through `control_points`, which may run either way round. A point is left out if
// it's within `tolerance` of the last one that was kept, and so are last points that are within it
// of the first. The default is a millionth of the points' width or height, whichever is larger.
// `corners` has the indexes of the control points at which the outline turns sharply, in any order.
pub fn Outline.new(control_points: [Point], tolerance: F64? = none, corners: [Int] = []) -> Outline
    fails OutlineError {
  spec allowed = tolerance else default_tolerance(control_points)

  claim if control_points.size < 3 { fails :too_few_points }
  claim if control_points.size >= 3 {
    (fails :not_finite(_)) == control_points.any(point => not point.is_finite())
  }

  claim if fails :not_finite(i) { not control_points[i].is_finite() }

  claim if control_points.size >= 3 and control_points.all(point => point.is_finite()) {
    (fails :bad_tolerance) == not is_tolerance(tolerance)
  }

  claim if control_points.size >= 3
      and control_points.all(point => point.is_finite())
      and is_tolerance(tolerance) {
    (fails :bad_corner(_)) == corners.any(corner => not (0 <= corner < control_points.size))
  }

  claim if fails :bad_corner(index) {
    corners.first_where(corner => not (0 <= corner < control_points.size)) == index
  }

  // No near repeat is left to put a kink in the curve.
  claim if succeeds { are_apart(result.points, allowed) }

  // The points that were left out have no say in the curve, and the kept ones alone would all stay.
  claim if succeeds {
    identical(result, curve_through(result.points, result.is_corner))
      and has_no_repeats(result.points)
  }

  // Only a repeat is left out, so a caller's segment indexes mean what it expects.
  claim if control_points.size >= 3
      and has_no_repeats(control_points)
      and are_apart(control_points, allowed) {
    not (fails :too_few_points)
      and if succeeds {
        identical(result.points, control_points)
          and every i in 0..control_points.size { result.is_corner[i] == corners.has(i) }
      }
  }

  if control_points.size < 3 { fail :too_few_points }
  if control_points.find_where(point => not point.is_finite()) is some(i) { fail :not_finite(i) }
  if tolerance is some(given) and not (given.is_finite() and given >= 0.0) { fail :bad_tolerance }

  if corners.first_where(corner => not (0 <= corner < control_points.size)) is some(index) {
    fail :bad_corner(index)
  }

  is_marked = corner_flags(corners, control_points)
  (points, is_corner) =
    without_repeats(control_points, is_marked, tolerance else default_tolerance(control_points))
  if points.size < 3 { fail :too_few_points }

  curve_through(points, is_corner)
}

// A point that is left out changes no answer, since the kept points and their corners alone give
// the same outline.
pub proof fn kept_points_suffice(points: [Point], tolerance: F64?, corners: [Int]) {
  claim if Outline(points, tolerance, corners) returns outline {
    identical(Outline(outline.points, 0.0, outline.corners), outline)
      and if tolerance is not none {
        identical(Outline(outline.points, tolerance, outline.corners), outline)
      }
  }

  if Outline(points, tolerance, corners) returns outline {
    prove identical(corner_flags(outline.corners, outline.points), outline.is_corner)
  }
}

pub fn Outline.segment_count(self) -> Int { @segments.size }

fn Outline.segment_at(self, position: Position) -> Int {
  claim 0 <= result < @segments.size

  position.segment.floor_mod(@segments.size)
}

internal fn Outline.piece_at(self, position: Position) -> Segment {
  @segments[@segment_at(position)]
}

// Returns the contact at a position, whose segment index it wraps into range.
pub fn Outline.contact(self, position: Position) -> Contact {
  claim 0 <= result.position.segment < @segment_count()
  claim (result.position.segment - position.segment) % @segment_count() == 0
  claim result.position.fraction == position.fraction

  segment = @segment_at(position)
  Contact {
    position: Position { ..position, segment },
    point: @segments[segment].point(position.fraction),
    normal: @inward_normal(@segments[segment], position.fraction),
  }
}

fn Outline.inward_normal<T: Elementary>(self, piece: Segment, fraction: T) -> Vector<T> {
  left = piece.velocity(fraction).unit().turned_left()
  if @is_clockwise { -left } else { left }
}

// Two positions can name one point and still round differently, as do the end of a segment and the
// start of the next.
internal fn Outline.is_same_point(self, a: Point, b: Point) -> Bool {
  (b - a).length() <= @resolution
}

// Says that a contact has the outline's own point and normal, at a position that is in range.
internal spec fn Outline.has(self, contact: Contact) -> Bool {
  0 <= contact.position.segment < @segment_count()
    and identical(contact, @contact(contact.position))
}

// Returns the position on the outline that is nearest to a point. This looks at every segment.
pub fn Outline.nearest(self, target: Point) -> Position {
  require target.is_finite()

  claim 0 <= result.segment < @segment_count()

  // Starting from the nearest control point lets the loop skip most segments.
  first = @points.find_min_by(point => (point - target).length()) else panic("there are points")
  var best = Position { segment: first }, best_distance = (@points[first] - target).length()
  for segment, piece in @segments {
    if piece.least_distance(target) >= best_distance { continue }

    fraction = piece.nearest_fraction(target)
    distance = piece.distance(fraction, target)
    if distance < best_distance {
      best = Position { segment, fraction }
      best_distance = distance
    }
  }

  best
}
