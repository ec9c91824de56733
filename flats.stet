// Works out where two straight sides can be gripped, with no steps that could stall.
//
// A pair of contacts is a point in a plane of its own, whose x is the distance along the first side
// and whose y is the distance along the second. The normals don't turn, so the pairs that are
// inside the cone and clear of the corners fill a convex polygon there, called the region.

import ./gripper { Gripper, Placement }
import ./lines { between, clipped, share_at_length, share_nearest_origin }
import ./objective { Aim }
import ./outline { Contact, Outline, Position }
import ./plane { Point }

// A straight side, and how far along it a rough contact is.
pub data Flat { segment: Int, start: Point, way: Point, length: F64, normal: Point, rough: F64 }

fn Flat.under(outline: Outline, contact: Contact) -> Flat? {
  piece = outline.piece_at(contact.position)
  if not piece.is_straight { return none }

  length = piece.chord.length()
  Flat {
    segment: contact.position.segment,
    start: piece.start,
    way: piece.chord.unit(),
    length,
    normal: contact.normal,
    rough: contact.position.fraction * length,
  }
}

fn Flat.position(self, distance: F64) -> Position? {
  fraction = distance / @length
  if 0.0 <= fraction <= 1.0 { Position { segment: @segment, fraction } } else { none }
}

pub type Flats { pub readonly first: Flat, pub readonly second: Flat }

// Returns the sides that two rough contacts are on, if both are straight.
pub fn Flats.under(outline: Outline, rough: Placement) -> Flats? {
  Flats {
    first: try Flat.under(outline, rough.first),
    second: try Flat.under(outline, rough.second),
  }
}

// Returns the line from a pair's first contact to its second.
pub fn Flats.line(self, pair: Point) -> Point {
  @second.start - @first.start + @second.way * pair.y - @first.way * pair.x
}

fn Flats.opening(self, pair: Point) -> F64 { @line(pair).length() }

// Returns the angle by which the sides' normals miss being opposite.
pub fn Flats.skew(self) -> F64 { @first.normal.angle_to(-@second.normal).abs() }

// Returns a pair's contacts, or none if either is past an end of its side.
pub fn Flats.placement_at(self, pair: Point, outline: Outline, gripper: Gripper) -> Placement? {
  gripper.place(
    outline.contact(try @first.position(pair.x)),
    outline.contact(try @second.position(pair.y)),
  )
}

// An inset of 1 would add up to this share of the opening to the clearance.
const clearance_inset = 0.1

// An inset of 1 would stop this share short of the widest or the narrowest opening in the region.
const extreme_inset = 1e-3

// With this many times the resolution added to the clearance, rounding can't take it away.
const rounding_room = 4.0

// Where the sides meet, the region can taper to a pinch that is too small to measure. So an opening
// is at least this share of the widest that would do.
const least_pinch = 1e-3

// Returns contacts near the rough ones that are inside the cone and clear, by an `inset` that is as
// for `Aim`, or none if there aren't any. Their opening is as near to the stroke as any there.
pub fn Flats.place(self, outline: Outline, gripper: Gripper, inset: F64) -> Placement? {
  claim if result is some(placement) { placement.is_on(outline, gripper) }

  far = Point { x: @first.length, y: @second.length }
  rough = Point { x: @first.rough, y: @second.rough }
  every_pair = [far * 0.0, Point { ..far, y: 0.0 }, far, Point { ..far, x: 0.0 }]
  landmarks = @landmarks(@allowed(every_pair, outline, gripper, inset), rough)
  near = if @allowed([rough], outline, gripper, inset).is_empty() {
    try landmarks.min_by(pair => (pair - rough).length())
  } else {
    rough
  }

  @placement_at(try @fitted(near, landmarks, gripper, inset), outline, gripper)
}

// Returns the part of a convex polygon of pairs that lies in the region.
fn Flats.allowed(
  self,
  pairs: [Point],
  outline: Outline,
  gripper: Gripper,
  inset: F64,
) -> List<Point> {
  // Cones with no direction in common meet only where the sides do. Clipping would leave a sliver
  // of rounding there, which is the longer the more narrowly they miss.
  max_tilt = Aim(gripper, inset).max_tilt
  if @skew() > 2.0 * max_tilt { return [] }

  var kept = copy pairs
  for axis in [@first.normal, -@second.normal] {
    for across in [axis.turned_left(), -axis.turned_left()] {
      into_cone = axis * max_tilt.sin() + across * max_tilt.cos()
      kept = clipped(kept, pair => @line(pair).dot(into_cone))
    }
  }

  // The opening isn't linear in the pair, so its share is measured along a normal, which is
  // shorter.
  room = gripper.clearance + rounding_room * outline.resolution
  more = @first.normal * (inset * clearance_inset)
  kept = clipped(kept, pair => pair.x - room - @line(pair).dot(more))
  kept = clipped(kept, pair => pair.y - room - @line(pair).dot(more))
  kept = clipped(kept, pair => @first.length - pair.x - room - @line(pair).dot(more))
  clipped(kept, pair => @second.length - pair.y - room - @line(pair).dot(more))
}

// Returns pairs on the region's edges. They include the widest, which is at a vertex, the
// narrowest, and each edge's nearest to the rough pair.
fn Flats.landmarks(self, region: [Point], rough: Point) -> List<Point> {
  var landmarks = List<Point>()
  for i, a in region {
    b = region[(i + 1) % region.size]
    landmarks.push(a)
    landmarks.push(between(a, b, share_nearest_origin(@line(a), @line(b))))
    landmarks.push(between(a, b, share_nearest_origin(a - rough, b - rough)))
  }

  landmarks
}

// Moves a pair toward a landmark until its opening meets the aim, or else is as near as it can be.
// The region is convex, so the pair stays inside it.
fn Flats.fitted(self, near: Point, landmarks: [Point], gripper: Gripper, inset: F64) -> Point? {
  aim = Aim(gripper, inset)
  narrowest = try landmarks.min_by(pair => @opening(pair))
  widest = try landmarks.max_by(pair => @opening(pair))
  pinch = least_pinch * min(@opening(widest), aim.max_opening)

  // On parallel sides, those two pairs may be far along, when one close by is almost as good.
  almost = 1.0 + inset * extreme_inset
  least = min(max(aim.min_opening, pinch), @opening(widest) / almost)
  most = max(aim.max_opening, @opening(narrowest) * almost)
  if least <= @opening(near) <= most { return near }

  (target, extreme) = if @opening(near) < least { (least, widest) } else { (most, narrowest) }
  reached = landmarks.filter_map(pair => {
    share_at_length(@line(near), @line(pair), target).map(share => between(near, pair, share))
  })

  reached.min_by(pair => (pair - near).length()) else extreme
}
