// Works out where two straight sides can be gripped or squared, with no steps that could stall.
//
// A pair of contacts is a point in a plane of its own, whose x is the distance along the first side
// and whose y is the distance along the second. The normals don't turn, so the pairs that are
// inside the cone and clear of the corners fill a convex polygon there, called the region.

import ./gripper { Gripper, Placement }
import ./objective { Aim }
import ./outline { Contact, Outline, Position }
import ./plane { Point }

// A straight side, and how far along it a rough contact is.
data Flat { segment: Int, start: Point, way: Point, length: F64, normal: Point, rough: F64 }

fn Flat.under(outline: Outline, contact: Contact) -> Flat? {
  piece = outline.piece_at(contact.position)
  if not piece.is_straight { return none }

  length = piece.chord.length()
  Flat {
    segment: contact.position.segment,
    start: piece.start,
    way: piece.chord.unit(),
    length,
    normal: contact.normal,
    rough: contact.position.fraction * length,
  }
}

fn Flat.position(self, distance: F64) -> Position? {
  fraction = distance / @length
  if 0.0 <= fraction <= 1.0 { Position { segment: @segment, fraction } } else { none }
}

pub type Flats { first: Flat, second: Flat }

// Returns the sides that two rough contacts are on, if both are straight.
pub fn Flats.under(outline: Outline, rough: Placement) -> Flats? {
  Flats {
    first: try Flat.under(outline, rough.first),
    second: try Flat.under(outline, rough.second),
  }
}

// Returns the line from a pair's first contact to its second.
fn Flats.line(self, pair: Point) -> Point {
  @second.start - @first.start + @second.way * pair.y - @first.way * pair.x
}

fn Flats.opening(self, pair: Point) -> F64 { @line(pair).length() }

// Returns the angle by which the sides' normals miss being opposite.
fn Flats.skew(self) -> F64 { @first.normal.angle_to(-@second.normal).abs() }

// An inset of 1 would add up to this share of the opening to the clearance.
const clearance_inset = 0.1

// An inset of 1 would stop this share short of the widest or the narrowest opening in the region.
const extreme_inset = 1e-3

// With this many times the resolution added to the clearance, rounding can't take it away.
const rounding_room = 4.0

// Where the sides meet, the region can taper to a pinch that is too small to measure. So an opening
// is at least this share of the widest that would do.
const least_pinch = 1e-3

// Returns contacts near the rough ones that are inside the cone and clear, by an `inset` that is as
// for `Aim`, or none if there aren't any. Their opening is as near to the stroke as any there.
pub fn Flats.place(self, outline: Outline, gripper: Gripper, inset: F64) -> Placement? {
  claim if result is some(placement) { placement.is_on(outline, gripper) }

  far = Point { x: @first.length, y: @second.length }
  rough = Point { x: @first.rough, y: @second.rough }
  every_pair = [far * 0.0, Point { ..far, y: 0.0 }, far, Point { ..far, x: 0.0 }]
  landmarks = @landmarks(@allowed(every_pair, outline, gripper, inset), rough)
  near = if @allowed([rough], outline, gripper, inset).is_empty() {
    try landmarks.min_by(pair => (pair - rough).length())
  } else {
    rough
  }

  @placement_at(try @fitted(near, landmarks, gripper, inset), outline, gripper)
}

fn Flats.placement_at(self, pair: Point, outline: Outline, gripper: Gripper) -> Placement? {
  gripper.place(
    outline.contact(try @first.position(pair.x)),
    outline.contact(try @second.position(pair.y)),
  )
}

// Returns the part of a convex polygon of pairs that lies in the region.
fn Flats.allowed(
  self,
  pairs: [Point],
  outline: Outline,
  gripper: Gripper,
  inset: F64,
) -> List<Point> {
  // Cones with no direction in common meet only where the sides do. Clipping would leave a sliver
  // of rounding there, which is the longer the more narrowly they miss.
  max_tilt = Aim(gripper, inset).max_tilt
  if @skew() > 2.0 * max_tilt { return [] }

  var kept = copy pairs
  for axis in [@first.normal, -@second.normal] {
    for across in [axis.turned_left(), -axis.turned_left()] {
      into_cone = axis * max_tilt.sin() + across * max_tilt.cos()
      kept = clipped(kept, pair => @line(pair).dot(into_cone))
    }
  }

  // The opening isn't linear in the pair, so its share is measured along a normal, which is
  // shorter.
  room = gripper.clearance + rounding_room * outline.resolution
  more = @first.normal * (inset * clearance_inset)
  kept = clipped(kept, pair => pair.x - room - @line(pair).dot(more))
  kept = clipped(kept, pair => pair.y - room - @line(pair).dot(more))
  kept = clipped(kept, pair => @first.length - pair.x - room - @line(pair).dot(more))
  clipped(kept, pair => @second.length - pair.y - room - @line(pair).dot(more))
}

// Returns pairs on the region's edges. They include the widest, which is at a vertex, the
// narrowest, and each edge's nearest to the rough pair.
fn Flats.landmarks(self, region: [Point], rough: Point) -> List<Point> {
  var landmarks = List<Point>()
  for i, a in region {
    b = region[(i + 1) % region.size]
    landmarks.push(a)
    landmarks.push(between(a, b, share_nearest_origin(@line(a), @line(b))))
    landmarks.push(between(a, b, share_nearest_origin(a - rough, b - rough)))
  }

  landmarks
}

// Moves a pair toward a landmark until its opening meets the aim, or else is as near as it can be.
// The region is convex, so the pair stays inside it.
fn Flats.fitted(self, near: Point, landmarks: [Point], gripper: Gripper, inset: F64) -> Point? {
  aim = Aim(gripper, inset)
  narrowest = try landmarks.min_by(pair => @opening(pair))
  widest = try landmarks.max_by(pair => @opening(pair))
  pinch = least_pinch * min(@opening(widest), aim.max_opening)

  // On parallel sides, those two pairs may be far along, when one close by is almost as good.
  almost = 1.0 + inset * extreme_inset
  least = min(max(aim.min_opening, pinch), @opening(widest) / almost)
  most = max(aim.max_opening, @opening(narrowest) * almost)
  if least <= @opening(near) <= most { return near }

  (target, extreme) = if @opening(near) < least { (least, widest) } else { (most, narrowest) }
  reached = landmarks.filter_map(pair => {
    share_at_length(@line(near), @line(pair), target).map(share => between(near, pair, share))
  })

  reached.min_by(pair => (pair - near).length()) else extreme
}

// Sides are parallel if their normals are opposite to within this angle, as drawings are rounded.
const max_skew = F64(1.0).to_radians()

// Returns a grasp's contacts, moved to face each other across the middle of their sides' overlap.
// Returns none unless the sides are straight and parallel, and that place is a grasp too, with the
// clearance free behind each jaw.
pub fn square_up(outline: Outline, gripper: Gripper, held: Placement) -> Placement? {
  claim if result is some(square) and held.is_on(outline, gripper) {
    square.is_on(outline, gripper)
      and square.first.position.segment == held.first.position.segment
      and square.second.position.segment == held.second.position.segment
  }

  claim if result is some(square) {
    identical(square, held)
      or (gripper.is_grasp(outline, square)
        and outline.has_room_behind(square.first, gripper.clearance)
        and outline.has_room_behind(square.second, gripper.clearance))
  }

  flats = try Flats.under(outline, held)
  if flats.skew() > max_skew { return none }

  square = try flats.placement_at(try flats.middle_of_overlap(outline), outline, gripper)

  // A move of no more than rounding could take a grasp that is already there just past a limit.
  is_in_place = outline.is_same_point(square.first.point, held.first.point)
    and outline.is_same_point(square.second.point, held.second.point)
  if is_in_place { return held }

  if not gripper.is_grasp(outline, square) { return none }

  has_room = outline.has_room_behind(square.first, gripper.clearance)
    and outline.has_room_behind(square.second, gripper.clearance)
  if has_room { square } else { none }
}

// The overlap is the stretch of the first side from which its normal leads to the second. Returns
// the pair that faces straight across its middle, or none if it has no length.
fn Flats.middle_of_overlap(self, outline: Outline) -> Point? {
  // The pairs that face straight across lie on a line. These two are at the second side's ends.
  slope = @second.way.dot(@first.way)
  start = Point { x: (@second.start - @first.start).dot(@first.way), y: 0.0 }
  end = Point { x: start.x + slope * @second.length, y: @second.length }

  // Where the sides cross, part of the second is behind the first. Where they only share a corner,
  // rounding mustn't make it seem so.
  ahead = clipped([start, end], pair => @line(pair).dot(@first.normal) + outline.resolution)
  low = max((try ahead.min_by(pair => pair.x)).x, 0.0)
  high = min((try ahead.max_by(pair => pair.x)).x, @first.length)
  middle = (low + high) / 2.0
  if low < high { Point { x: middle, y: (middle - start.x) / slope } } else { none }
}

// Returns the part of a convex polygon where `slack`, which must be linear, is at least 0.
fn clipped(polygon: [Point], slack: fn(Point) -> F64) -> List<Point> {
  var kept = List<Point>()
  for i, a in polygon {
    b = polygon[(i + 1) % polygon.size]
    (at_a, at_b) = (slack(a), slack(b))
    if at_a >= 0.0 { kept.push(a) }
    if (at_a >= 0.0) != (at_b >= 0.0) { kept.push(between(a, b, at_a / (at_a - at_b))) }
  }

  kept
}

fn between(a: Point, b: Point, share: F64) -> Point { a + (b - a) * share }

// Returns the share of the way from `a` to `b` at which a straight line is nearest to the origin.
fn share_nearest_origin(a: Point, b: Point) -> F64 {
  share = -a.dot((b - a).unit()) / (b - a).length()

  // The share is NaN if the ends are the same.
  if share > 0.0 { min(share, 1.0) } else { 0.0 }
}

// Returns the share of the way from `a` to `b` at which a vector first has this length, if it does.
fn share_at_length(a: Point, b: Point, length: F64) -> F64? {
  way = (b - a).unit()
  aside = a.cross(way).abs()

  // The squares could overflow, so this takes the roots first.
  ahead = (length - aside).sqrt() * (length + aside).sqrt()
  share = ((if a.length() < length { ahead } else { -ahead }) - a.dot(way)) / (b - a).length()
  if 0.0 <= share <= 1.0 { share } else { none }
}
