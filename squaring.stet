// Moves a grasp on parallel straight sides to the middle of their overlap.

import ./flats { Flats }
import ./gripper { Gripper, Placement }
import ./lines { clipped }
import ./outline { Outline }
import ./plane { Point }

// Sides are parallel if their normals are opposite to within this angle, as drawings are rounded.
const max_skew = F64(1.0).to_radians()

// Returns a grasp's contacts, moved to face each other across the middle of their sides' overlap.
// Returns none unless the sides are straight and parallel, and that place is a grasp too, with the
// clearance free behind each jaw.
pub fn square_up(outline: Outline, gripper: Gripper, held: Placement) -> Placement? {
  claim if result is some(square) and held.is_on(outline, gripper) {
    square.is_on(outline, gripper)
      and square.first.position.segment == held.first.position.segment
      and square.second.position.segment == held.second.position.segment
  }

  claim if result is some(square) {
    identical(square, held)
      or (gripper.is_grasp(outline, square)
        and outline.has_room_behind(square.first, gripper.clearance)
        and outline.has_room_behind(square.second, gripper.clearance))
  }

  flats = try Flats.under(outline, held)
  if flats.skew() > max_skew { return none }

  square = try flats.placement_at(try middle_of_overlap(flats, outline), outline, gripper)

  // A move of no more than rounding could take a grasp that is already there just past a limit.
  is_in_place = outline.is_same_point(square.first.point, held.first.point)
    and outline.is_same_point(square.second.point, held.second.point)
  if is_in_place { return held }

  if not gripper.is_grasp(outline, square) { return none }

  has_room = outline.has_room_behind(square.first, gripper.clearance)
    and outline.has_room_behind(square.second, gripper.clearance)
  if has_room { square } else { none }
}

// The overlap is the stretch of the first side from which its normal leads to the second. Returns
// the pair that faces straight across its middle, or none if it has no length.
fn middle_of_overlap(flats: Flats, outline: Outline) -> Point? {
  (first, second) = (flats.first, flats.second)

  // The pairs that face straight across lie on a line. These two are at the second side's ends.
  slope = second.way.dot(first.way)
  start = Point { x: (second.start - first.start).dot(first.way), y: 0.0 }
  end = Point { x: start.x + slope * second.length, y: second.length }

  // Where the sides cross, part of the second is behind the first. Where they only share a corner,
  // rounding mustn't make it seem so.
  ahead = clipped([start, end], pair => flats.line(pair).dot(first.normal) + outline.resolution)
  low = max((try ahead.min_by(pair => pair.x)).x, 0.0)
  high = min((try ahead.max_by(pair => pair.x)).x, first.length)
  middle = (low + high) / 2.0
  if low < high { Point { x: middle, y: (middle - start.x) / slope } } else { none }
}
