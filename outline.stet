// A part's outline: a closed curve through control points, which is smooth except at its corners.

part proofs/outline

import math { pi, tau }
import extra/dual { Elementary }
import ./plane { Point, Vector }
import ./rules {
  are_apart, ends_side, has_no_repeats, is_length, is_resolution_of, is_tolerance, keeps_clear,
  keeps_from, lists_marks, rounding_at,
}
import ./segment { Segment }

// A place on an outline. The segment may be any number, and wraps, so -1 is the last one.
pub data Position { segment: Int, fraction: F64 = 0.0 } where 0.0 <= fraction <= 1.0

// Where a jaw touches the part. The normal has length 1 and points into the part.
pub data Contact { position: Position, point: Point, normal: Point }

pub type OutlineError =
  | too_few_points
  | not_finite(Int)      // The index of a point with a NaN or an infinity.
  | too_large            // Points or distances along the outline would overflow.
  | no_area              // There is no inside for the normals to point to.
  | doubles_back(Point)  // The tip of a spike with no width, which has no normal.
  | bad_tolerance        // The tolerance is negative, infinite or NaN.
  | bad_corner(Int)      // The first of the corners that isn't the index of a control point.

OutlineError is Shown {
  fn text(self) -> Text {
    match self {
      :too_few_points => "an outline needs at least three control points, not counting repeats"
      :not_finite(index) => "control point {index} isn't finite"
      :too_large => "the outline is too large to measure"
      :no_area => "the outline encloses no area"
      :doubles_back(tip) => "the outline doubles back on itself at ({tip.x}, {tip.y})"
      :bad_tolerance => "the tolerance must be finite and at least 0"
      :bad_corner(index) => "corner {index} isn't the index of a control point"
    }
  }
}

// Segment i runs from points[i] to the next point, and the last one returns to points[0].
pub type Outline {
  pub readonly points: List<Point>,
  // The indexes of the points that are corners, rising.
  pub readonly corners: List<Int>,
  is_corner: List<Bool>,
  segments: List<Segment>,
  is_clockwise: Bool,
  // Points that are no further apart than this differ only by rounding.
  internal readonly resolution: F64,
  // The sum of the chords' lengths. Slides are measured in laps of this, so that they don't depend
  // on the part's size or on how closely its points are spaced.
  perimeter: F64,
  // Segment i runs from lap marks[i] to marks[i + 1], and the marks rise from 0 to exactly 1.
  marks: List<F64>,
} where points.size >= 3 and segments.size == points.size and marks.size == points.size + 1
  claim is_resolution_of(@resolution, @points)
  claim @is_corner.size == @points.size and lists_marks(@corners, @is_corner)
  claim @marks[0] == 0.0 and @marks[@points.size] == 1.0
  claim every mark in @marks { 0.0 <= mark <= 1.0 }

// Makes the curve through `control_points`, which may run either way round. A point is left out if
// it's within `tolerance` of the last one that was kept, and so are last points that are within it
// of the first. The default is a millionth of the points' width or height, whichever is larger.
// `corners` has the indexes of the control points at which the outline turns sharply, in any order.
pub fn Outline.new(control_points: [Point], tolerance: F64? = none, corners: [Int] = []) -> Outline
    fails OutlineError {
  spec allowed = tolerance else default_tolerance(control_points)

  claim if control_points.size < 3 { fails :too_few_points }
  claim if control_points.size >= 3 {
    (fails :not_finite(_)) == control_points.any(point => not point.is_finite())
  }

  claim if fails :not_finite(i) { not control_points[i].is_finite() }

  claim if control_points.size >= 3 and control_points.all(point => point.is_finite()) {
    (fails :bad_tolerance) == not is_tolerance(tolerance)
  }

  claim if control_points.size >= 3
      and control_points.all(point => point.is_finite())
      and is_tolerance(tolerance) {
    (fails :bad_corner(_)) == corners.any(corner => not (0 <= corner < control_points.size))
  }

  claim if fails :bad_corner(index) {
    corners.first_where(corner => not (0 <= corner < control_points.size)) == index
  }

  // No near repeat is left to put a kink in the curve.
  claim if succeeds { are_apart(result.points, allowed) }

  // The points that were left out have no say in the curve, and the kept ones alone would all stay.
  claim if succeeds {
    identical(result, curve_through(result.points, result.is_corner))
      and has_no_repeats(result.points)
  }

  // Only a repeat is left out, so a caller's segment indexes mean what it expects.
  claim if control_points.size >= 3
      and has_no_repeats(control_points)
      and are_apart(control_points, allowed) {
    not (fails :too_few_points)
      and if succeeds {
        identical(result.points, control_points)
          and every i in 0..control_points.size { result.is_corner[i] == corners.has(i) }
      }
  }

  if control_points.size < 3 { fail :too_few_points }
  if control_points.find_where(point => not point.is_finite()) is some(i) { fail :not_finite(i) }
  if tolerance is some(given) and not (given.is_finite() and given >= 0.0) { fail :bad_tolerance }

  if corners.first_where(corner => not (0 <= corner < control_points.size)) is some(index) {
    fail :bad_corner(index)
  }

  is_marked = corner_flags(corners, control_points)
  (points, is_corner) =
    without_repeats(control_points, is_marked, tolerance else default_tolerance(control_points))
  if points.size < 3 { fail :too_few_points }

  curve_through(points, is_corner)
}

// A point that is left out changes no answer, since the kept points and their corners alone give
// the same outline.
pub proof fn kept_points_suffice(points: [Point], tolerance: F64?, corners: [Int]) {
  claim if Outline(points, tolerance, corners) returns outline {
    identical(Outline(outline.points, 0.0, outline.corners), outline)
      and if tolerance is not none {
        identical(Outline(outline.points, tolerance, outline.corners), outline)
      }
  }

  if Outline(points, tolerance, corners) returns outline {
    prove identical(corner_flags(outline.corners, outline.points), outline.is_corner)
  }
}

fn curve_through(take points: List<Point>, take is_corner: List<Bool>) -> Outline
    fails OutlineError {
  require is_corner.size == points.size
  proved require points.size >= 3 and points.all(point => point.is_finite()) and is_spread(points)

  claim if succeeds {
    identical(result.points, points) and identical(result.is_corner, is_corner)
  }

  claim never fails :too_few_points | :not_finite(_) | :bad_tolerance | :bad_corner(_)

  count = points.size
  resolution = resolution_of(points)
  segments = List.filled_by(count, i => {
    Segment(
      points[(i + count - 1) % count],
      points[i],
      points[(i + 1) % count],
      points[(i + 2) % count],
    ).with_corners(at_start: is_corner[i], at_end: is_corner[(i + 1) % count])
  })

  distances = distances_along(segments)
  perimeter = distances[count]
  if not (perimeter * headroom).is_finite() { fail :too_large }

  // No point of the curve is further than this from an axis.
  reach = max(points[0].x.abs(), points[0].y.abs()) + perimeter
  if not reach.is_finite() { fail :too_large }

  area = segments.sum(piece => piece.swept_area(points[0], scale: perimeter))
  if not area.is_finite() { fail :too_large }
  if area.abs() <= resolution / perimeter { fail :no_area }

  for i, piece in segments {
    previous = segments[(i + count - 1) % count]
    if doubles_back(previous.chord, piece.chord, resolution) { fail :doubles_back(points[i]) }
  }

  is_clockwise = runs_clockwise(points, curve_area: area, scale: perimeter)

  proof headroom_keeps_finite(perimeter)
  marks = as_laps(distances, perimeter)
  corners = indexes_of(is_corner)
  Outline { points, corners, is_corner, segments, is_clockwise, resolution, perimeter, marks }
}

fn corner_flags(corners: [Int], points: [Point]) -> List<Bool> {
  require corners.all(corner => 0 <= corner < points.size)

  claim result.size == points.size and every i in 0..points.size { result[i] == corners.has(i) }

  var is_marked = List.filled(points.size, false)
  for corner in corners { is_marked[corner] = true }

  is_marked
}

fn indexes_of(is_corner: [Bool]) -> List<Int> {
  claim lists_marks(result, is_corner)

  var corners = List<Int>()
  for i, is_marked in is_corner {
    if is_marked { corners.push(i) }
  }

  corners
}

// The curve's velocities and their derivatives can be several times its perimeter.
const headroom = 64.0

// Returns the distance below which these points differ only by rounding, as those that are computed
// for angles of 0 and of a full turn do. Below the smallest normal float, a difference has too few
// digits to give a direction.
fn resolution_of(points: [Point]) -> F64 {
  claim if points.size > 0 and points.all(point => point.is_finite()) {
    is_resolution_of(result, points)
  }

  var resolution = F64.smallest_normal()
  for i, point in points {
    invariant if points.all(each => each.is_finite()) {
      if i == 0 {
        resolution == F64.smallest_normal()
      } else {
        is_resolution_of(resolution, points[..i])
      }
    }

    resolution = max(resolution, max(point.x.abs(), point.y.abs()) * (8.0 * F64.epsilon()))
  }

  resolution
}

// Returns a millionth of the larger of the points' width and height.
fn default_tolerance(points: [Point]) -> F64 {
  claim if points.all(point => point.is_finite()) { 0.0 <= result < F64.infinity() }

  var low = points.first() else return 0.0
  var high = low
  for point in points {
    invariant if points.all(each => each.is_finite()) {
      low.is_finite() and high.is_finite() and low.x <= high.x and low.y <= high.y
    }

    low = Point { x: min(low.x, point.x), y: min(low.y, point.y) }
    high = Point { x: max(high.x, point.x), y: max(high.y, point.y) }
  }

  // A whole span can overflow, and an infinite tolerance would leave only the first point.
  half_span = high / 2.0 - low / 2.0
  proof half_span_is_finite(low.x, high.x)
  proof half_span_is_finite(low.y, high.y)
  max(half_span.x, half_span.y) / 500_000.0
}

// Returns the points that are kept, and which of them are corners. A point that is left out passes
// its mark to the one that it was too near.
fn without_repeats(
  points: [Point],
  is_marked: [Bool],
  tolerance: F64,
) -> (List<Point>, List<Bool>) {
  proved require tolerance >= 0.0 and is_marked.size == points.size

  spec is_finite = points.all(point => point.is_finite())
  spec is_clean = is_finite and has_no_repeats(points) and are_apart(points, tolerance)

  claim if is_finite { result.0.all(point => point.is_finite()) }
  claim if is_finite { is_spread(result.0) }
  claim if is_finite and result.0.size > 1 {
    are_apart(result.0, tolerance) and has_no_repeats(result.0)
  }

  claim result.1.size == result.0.size
  claim if is_clean {
    identical(result.0, points) and identical(result.1, is_marked)
  }

  near = max(tolerance, resolution_of(points))
  var kept = List<Point>(), is_corner = List<Bool>()
  for i, point in points {
    invariant if near >= 0.0 {
      every j in 1..kept.size { not ((kept[j] - kept[j - 1]).length() <= near) }
    }

    invariant if is_finite {
      every each in kept { rounding_at(each) <= near }
    }

    invariant if is_clean {
      identical(kept, points[..i]) and identical(is_corner, is_marked[..i])
    }

    if kept.last() is some(last) and (point - last).length() <= near {
      if is_marked[i] { is_corner[kept.size - 1] = true }
      continue
    }

    kept.push(point)
    is_corner.push(is_marked[i])
  }

  while kept.size > 1 and (kept[kept.size - 1] - kept[0]).length() <= near {
    invariant is_corner.size == kept.size

    _ = kept.pop()
    if is_corner.pop() == true { is_corner[0] = true }
  }

  prove if is_finite and kept.size > 1 { are_apart(kept, near) }
  prove if is_finite {
    every each in kept { rounding_at(each) <= near }
  }

  (kept, is_corner)
}

// Returns how far along the chords each segment starts, and then where the last one ends.
fn distances_along(segments: [Segment]) -> List<F64> {
  claim result.size == segments.size + 1 and result[0] == 0.0
  claim result[segments.size].is_nan()
    or every distance in result { 0.0 <= distance <= result[segments.size] }
  claim if segments.size > 0 and segments[0].chord.length() != 0.0 { result[segments.size] != 0.0 }

  var distances: List<F64> = [0.0]
  for i, piece in segments {
    invariant distances.size == i + 1 and distances[0] == 0.0
    invariant distances[i].is_nan()
      or every distance in distances { 0.0 <= distance <= distances[i] }
    invariant if i > 0 and segments[0].chord.length() != 0.0 { distances[i] != 0.0 }

    // A length is never negative, but the prover only knows that after `abs`.
    distances.push(distances[i] + piece.chord.length().abs())
  }

  distances
}

// Returns each distance as a share of the perimeter.
fn as_laps(distances: [F64], perimeter: F64) -> List<F64> {
  proved require perimeter.is_finite() and perimeter > 0.0

  claim result.size == distances.size
  claim every i, distance in distances {
    (if distance == 0.0 { result[i] == 0.0 })
      and (if distance == perimeter { result[i] == 1.0 })
      and (if 0.0 <= distance <= perimeter { 0.0 <= result[i] <= 1.0 })
  }

  List.filled_by(distances.size, i => distances[i] / perimeter)
}

// The sign of an area gives the direction, but on a thin wall it can mislead. The curve may bulge
// through the wall, or the chords may cut across it, until most of that area winds the wrong way.
// The curve and its chords make the same number of full turns, so where their areas disagree, that
// number sides with whichever of them doesn't cross itself.
fn runs_clockwise(points: [Point], curve_area: F64, scale: F64) -> Bool {
  count = points.size
  var chord_area = 0.0
  for i in 2..count {
    chord_area += ((points[i - 1] - points[0]) / scale).cross((points[i] - points[0]) / scale) / 2.0
  }

  if (chord_area < 0.0) == (curve_area < 0.0) { return curve_area < 0.0 }

  var turning = 0.0
  for i, point in points {
    incoming = point - points[(i + count - 1) % count]
    turning += incoming.unit().angle_to((points[(i + 1) % count] - point).unit())
  }

  // A figure of eight makes no full turn.
  if turning.abs() < pi { curve_area < 0.0 } else { turning < 0.0 }
}

fn doubles_back(incoming: Point, outgoing: Point, resolution: F64) -> Bool {
  width = (incoming.unit() + outgoing.unit()).length() * min(incoming.length(), outgoing.length())
  incoming.unit().dot(outgoing.unit()) < 0.0 and width <= resolution
}

pub fn Outline.segment_count(self) -> Int { @segments.size }

fn Outline.segment_at(self, position: Position) -> Int {
  claim 0 <= result < @segments.size

  position.segment.floor_mod(@segments.size)
}

internal fn Outline.piece_at(self, position: Position) -> Segment {
  @segments[@segment_at(position)]
}

// Returns the contact at a position, whose segment index it wraps into range.
pub fn Outline.contact(self, position: Position) -> Contact {
  claim 0 <= result.position.segment < @segment_count()
  claim (result.position.segment - position.segment) % @segment_count() == 0
  claim result.position.fraction == position.fraction

  segment = @segment_at(position)
  Contact {
    position: Position { ..position, segment },
    point: @segments[segment].point(position.fraction),
    normal: @inward_normal(@segments[segment], position.fraction),
  }
}

// Two positions can name one point and still round differently, as do the end of a segment and the
// start of the next.
internal fn Outline.is_same_point(self, a: Point, b: Point) -> Bool {
  (b - a).length() <= @resolution
}

// Returns the corners at the start and the end of the side that a position is on, as indexes of
// points. They're the same if the outline has one corner.
internal fn Outline.side_at(self, position: Position) -> (Int, Int)? {
  claim if result is some((start, end)) { 0 <= start < @points.size and 0 <= end < @points.size }
  claim (result is none) == @corners.is_empty()
  claim if result is some((start, end)) and 0 <= position.segment < @points.size {
    @corners.has(start) and @corners.has(end) and every corner in @corners {
      ends_side(self, corner, position.segment) == (corner == start or corner == end)
    }
  }

  if @corners.is_empty() { return none }

  segment = @segment_at(position)
  next = @corners.partition_point(corner => corner <= segment)
  if 0 < next < @corners.size { return (@corners[next - 1], @corners[next]) }
  (@corners[@corners.size - 1], @corners[0])
}

// Returns how far a contact is from the nearer corner of its side, or infinity if it has none.
internal fn Outline.room_at(self, contact: Contact) -> F64 {
  (start, end) = @side_at(contact.position) else return F64.infinity()
  min((@points[start] - contact.point).length(), (@points[end] - contact.point).length())
}

internal fn Outline.is_clear(self, contact: Contact, clearance: F64) -> Bool {
  claim if @has(contact) and is_length(clearance) {
    result == keeps_clear(self, contact, clearance)
  }

  prove if @side_at(contact.position) is some((start, end)) and @has(contact) {
    keeps_clear(self, contact, clearance)
      == (keeps_from(self, contact, start, clearance) and keeps_from(self, contact, end, clearance))
  }

  prove if @side_at(contact.position) is some((start, end)) {
    keeps_from(self, contact, start, clearance)
        == is_roomy((@points[start] - contact.point).length(), clearance, @resolution)
      and keeps_from(self, contact, end, clearance)
        == is_roomy((@points[end] - contact.point).length(), clearance, @resolution)
  }

  room = @room_at(contact)
  @corners.is_empty() or (room >= clearance and room > @resolution)
}

// A point that is this many times the resolution from the curve is clear of its rounding.
const probe_depth = 16.0

// This share of a segment into a cut, a probe is well past its mouth.
const mouth_depth = 1e-3

// Says whether a jaw at this contact is outside the part. It always is, unless the curve touches or
// crosses itself, which can bury a contact in the part or put it on a loop that is inside out.
internal fn Outline.is_on_surface(self, contact: Contact) -> Bool {
  if not @is_open_behind(contact.position) { return false }

  // At the very mouth of a cut, a probe can slip out past the other wall, so this looks further in.
  fraction = contact.position.fraction.clamp(mouth_depth, 1.0 - mouth_depth)
  further = Position { ..contact.position, fraction }
  @corners.is_empty()
    or further == contact.position
    or not @is_touched(contact)
    or @is_open_behind(further)
}

// Says whether another segment lies right against this contact and leaves a jaw no room, as in a
// cut of no width. Unless the outline crosses itself, every other contact is on the surface.
internal fn Outline.is_shut_in(self, contact: Contact) -> Bool {
  @is_touched(contact) and not @is_on_surface(contact)
}

// Says whether another segment passes so near a contact that a probe could cross it.
fn Outline.is_touched(self, contact: Contact) -> Bool {
  reach = 2.0 * probe_depth * @resolution
  @is_met_along_normal(contact, from: contact.point + contact.normal * reach, length: 2.0 * reach)
}

// Says whether a probe just behind a position is outside the part.
fn Outline.is_open_behind(self, position: Position) -> Bool {
  piece = @piece_at(position)
  fraction = @out_of_notches(position)
  backward = @inward_normal(piece, fraction) * (-probe_depth * @resolution)
  probe = piece.point(fraction) + backward
  layers = @layers_at(probe, detail: @resolution)
  if layers == 0.0 { return true }

  // A thin wall is also inside out where one face bulges through the other. But its chords don't
  // cross, and its normals still point into what they enclose. A contact on a straight face is on
  // its chord, so that is checked there too, in case other chords cross it right at a corner.
  layers < 0.0
    and @is_chord_on_surface(piece, backward)
    and (not piece.is_straight or @layers_at(probe, detail: F64.infinity()) == 0.0)
}

// At the very tip of a sharp notch, a probe behind one wall would land in the other. This returns a
// position's fraction, moved just far enough out for the probe to fit.
fn Outline.out_of_notches(self, position: Position) -> F64 {
  segment = @segment_at(position)
  length = @segments[segment].chord.length()
  lowest = min(@notch_tip(segment) / length, 0.5)
  highest = 1.0 - min(@notch_tip((segment + 1) % @points.size) / length, 0.5)
  min(max(position.fraction, lowest), highest)
}

// Returns how far from a point a notch is too narrow to probe, which is 0 if it's no notch's
// corner.
fn Outline.notch_tip(self, index: Int) -> F64 {
  proved require 0 <= index < @points.size

  if not @is_corner[index] { return 0.0 }

  incoming = @piece_at(Position { segment: index - 1 }).chord.unit()
  outgoing = @segments[index].chord.unit()
  is_notch = (incoming.cross(outgoing) < 0.0) != @is_clockwise
  if is_notch {
    2.0 * probe_depth * @resolution / (incoming + outgoing).length()
  } else {
    0.0
  }
}

// Says whether a whole chord is on the outside of what the chords enclose.
fn Outline.is_chord_on_surface(self, piece: Segment, backward: Point) -> Bool {
  @layers_at(piece.start + piece.chord / 2.0 + backward, detail: F64.infinity()) == 0.0
    and not @segments.any(other => {
      piece.straddles(other, @resolution) and other.straddles(piece, @resolution)
    })
}

// Returns how many times the curve winds round a point: 0 outside the part, 1 inside it, and -1 in
// a loop that runs the other way. With an infinite `detail`, it follows the chords instead.
fn Outline.layers_at(self, probe: Point, detail: F64) -> F64 {
  count = @points.size
  var angle = 0.0, at = 0
  while at < count {
    decreases count - at

    // Segments that are too short to reach the probe sweep what a straight line across them does.
    next = @first_to_reach(at, (@points[at] - probe).length())
    if next > at {
      angle += probe.angle_along(@points[at], @points[next % count])
      at = next
    } else {
      angle += @segments[at].swept_angle(probe, detail)
      at += 1
    }
  }

  (angle / if @is_clockwise { -tau } else { tau }).round()
}

// Returns the first segment from `at` on that could get this far from where `at` starts. Skipping
// to it keeps a search quick on an outline with many points.
fn Outline.first_to_reach(self, at: Int, distance: F64) -> Int {
  proved require 0 <= at < @points.size

  harmless = @marks[at] + distance / @perimeter / 2.0
  @marks.partition_point(mark => mark <= harmless) - 1
}

// Says whether a line straight out of the part from a contact meets no other segment within the
// clearance. A gap of just the clearance is enough.
internal fn Outline.has_room_behind(self, contact: Contact, clearance: F64) -> Bool {
  clearance <= 0.0 or not @is_met_along_normal(contact, from: contact.point, length: clearance)
}

// Says whether any segment but a contact's own meets a line that runs outward along its normal,
// short of the line's far end.
fn Outline.is_met_along_normal(self, contact: Contact, from: Point, length: F64) -> Bool {
  var at = 0
  while at < @points.size {
    decreases @points.size - at

    next = @first_to_reach(at, (@points[at] - from).length() - length)
    if next > at {
      at = next
    } else if at != contact.position.segment
        and @segments[at].meets(from, -contact.normal, length, detail: @resolution) {
      return true
    } else {
      at += 1
    }
  }

  false
}

// Says that a contact has the outline's own point and normal, at a position that is in range.
internal spec fn Outline.has(self, contact: Contact) -> Bool {
  0 <= contact.position.segment < @segment_count()
    and identical(contact, @contact(contact.position))
}

// Returns the position on the outline that is nearest to a point. This looks at every segment.
pub fn Outline.nearest(self, target: Point) -> Position {
  require target.is_finite()

  claim 0 <= result.segment < @segment_count()

  // Starting from the nearest control point lets the loop skip most segments.
  first = @points.find_min_by(point => (point - target).length()) else panic("there are points")
  var best = Position { segment: first }, best_distance = (@points[first] - target).length()
  for segment, piece in @segments {
    if piece.least_distance(target) >= best_distance { continue }

    fraction = piece.nearest_fraction(target)
    distance = piece.distance(fraction, target)
    if distance < best_distance {
      best = Position { segment, fraction }
      best_distance = distance
    }
  }

  best
}

// Returns the contact that is `laps` further round the outline, or back if that's negative.
internal fn Outline.slide(self, contact: Contact, laps: F64) -> Contact {
  require laps.is_finite()

  claim @has(result)

  segment = @segment_at(contact.position)
  start = @marks[segment] + contact.position.fraction * @laps_in(segment)
  proof small_sum_is_finite(start, laps)
  lap = part_lap(start + laps)
  reached = @marks.partition_point(mark => mark <= lap) - 1
  prove 0 <= reached < @segments.size
  prove 0.0 <= @marks[reached] <= lap < @marks[reached + 1] <= 1.0
  proof share_is_fraction(@marks[reached], lap, @marks[reached + 1])
  @contact(Position { segment: reached, fraction: (lap - @marks[reached]) / @laps_in(reached) })
}

// Returns what's left after any whole laps, as `floor_mod(1.0)` would, whose range isn't proved.
fn part_lap(laps: F64) -> F64 {
  claim if laps.is_finite() { 0.0 <= result < 1.0 } by { difference_keeps_sign(laps, laps.floor()) }

  // Just short of a whole lap, the difference can round up to 1.
  part = laps - laps.floor()
  if part >= 1.0 { 0.0 } else { part }
}

inline fn Outline.laps_in(self, segment: Int) -> F64 { @marks[segment + 1] - @marks[segment] }

// Returns a contact's point and normal after a slide too small to leave its segment. If `laps` is a
// dual number whose value is 0, that gives the rates at which sliding changes them.
internal fn Outline.nudge<T: Elementary>(
  self,
  contact: Contact,
  laps: T,
) -> (Vector<T>, Vector<T>) {
  piece = @piece_at(contact.position)
  fraction = laps * (@perimeter / piece.chord.length()) + contact.position.fraction
  (piece.point(fraction), @inward_normal(piece, fraction))
}

fn Outline.inward_normal<T: Elementary>(self, piece: Segment, fraction: T) -> Vector<T> {
  left = piece.velocity(fraction).unit().turned_left()
  if @is_clockwise { -left } else { left }
}
