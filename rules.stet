// The terms that the claims use. They're written apart from the code that they judge, so that one
// slip can't change both.

import ./outline { Contact, Outline }
import ./plane { Point }

pub spec fn is_friction(coefficient: F64) -> Bool { 0.0 <= coefficient < F64.infinity() }

pub spec fn is_stroke(smallest: F64, largest: F64) -> Bool {
  0.0 <= smallest < F64.infinity() and smallest <= largest
}

pub spec fn is_length(length: F64) -> Bool { 0.0 <= length < F64.infinity() }

pub spec fn is_tolerance(given: F64?) -> Bool {
  if given is some(length) { is_length(length) } else { true }
}

// Two contacts are one point if they're within rounding of some coordinate of a control point.
pub spec fn is_one_point(outline: Outline, a: Contact, b: Contact) -> Bool {
  any point in outline.points { distance(a, b) <= rounding_at(point) }
}

// A contact is at least the clearance from both corners of its side, and isn't on either of them.
pub spec fn keeps_clear(outline: Outline, contact: Contact, clearance: F64) -> Bool {
  every corner in outline.corners {
    if ends_side(outline, corner, contact.position.segment) {
      keeps_from(outline, contact, corner, clearance)
    }
  }
}

pub spec fn keeps_from(outline: Outline, contact: Contact, corner: Int, clearance: F64) -> Bool {
  room = gap(contact.point, outline.points[corner])
  room >= clearance and every point in outline.points { room > rounding_at(point) }
}

// A corner is the first that you meet going back from a segment's start, or on from its end.
pub spec fn ends_side(outline: Outline, corner: Int, segment: Int) -> Bool {
  count = outline.points.size
  (every other in outline.corners { hops(corner, segment, count) <= hops(other, segment, count) })
    or every other in outline.corners {
      hops(segment + 1, corner, count) <= hops(segment + 1, other, count)
    }
}

// How many segments lead forward from one point to another.
spec fn hops(from: Int, to: Int, count: Int) -> Int {
  if from <= to { to - from } else { to - from + count }
}

// The indexes are those of exactly the marked points, rising.
pub spec fn lists_marks(indexes: [Int], is_marked: [Bool]) -> Bool {
  (every index in indexes { 0 <= index < is_marked.size and is_marked[index] })
    and (every i in 0..is_marked.size {
      if is_marked[i] { indexes.has(i) }
    })
    and every j in 0..indexes.size {
      every i in 0..j { indexes[i] < indexes[j] }
    }
}

pub spec fn is_resolution_of(resolution: F64, points: [Point]) -> Bool {
  (every point in points { rounding_at(point) <= resolution })
    and any point in points { rounding_at(point) == resolution }
}

// Each point is clear of the one before it, and the last is clear of the first.
pub spec fn has_no_repeats(points: [Point]) -> Bool {
  points.size > 0 and every point in points { are_apart(points, rounding_at(point)) }
}

// No point is within `length` of the one before it, and nor is the last of the first.
pub spec fn are_apart(points: [Point], length: F64) -> Bool {
  points.size > 0
    and not (gap(points[0], points[points.size - 1]) <= length)
    and every i in 1..points.size { not (gap(points[i - 1], points[i]) <= length) }
}

spec fn gap(a: Point, b: Point) -> F64 { (b.x - a.x).hypot(b.y - a.y) }

pub spec fn rounding_at(point: Point) -> F64 {
  max(max(point.x.abs(), point.y.abs()) * (8.0 * F64.epsilon()), F64.smallest_normal())
}

pub spec fn distance(a: Contact, b: Contact) -> F64 { gap(a.point, b.point) }

// The angle between a contact's normal and the line from it to the other contact.
pub spec fn off_normal(contact: Contact, other: Contact) -> F64 {
  x = (other.point.x - contact.point.x) / distance(contact, other)
  y = (other.point.y - contact.point.y) / distance(contact, other)
  (contact.normal.x * y - contact.normal.y * x).atan2(contact.normal.x * x + contact.normal.y * y)
    .abs()
}

pub spec fn margin(a: Contact, b: Contact, friction: F64) -> F64 {
  friction.atan() - max(off_normal(a, b), off_normal(b, a))
}

// Rounding can shift one contact's point against the other's by up to the resolution. On an outline
// with corners, that mustn't be able to turn their line out of the cone by over 1e-9 radians.
pub spec fn holds_only_by_rounding(
  outline: Outline,
  a: Contact,
  b: Contact,
  friction: F64,
) -> Bool {
  not outline.corners.is_empty()
    and margin(a, b, friction) >= 0.0
    and outline.resolution / distance(a, b) > margin(a, b, friction) + 1e-9
}

// How far an opening is outside a stroke, which is 0 or less if it fits.
pub spec fn off_stroke(opening: F64, smallest: F64, largest: F64) -> F64 {
  max(smallest - opening, opening - largest)
}

// The force along the line presses on the part, and friction can bear the rest of it. The 1e-12
// allows for rounding.
pub spec fn grips(contact: Contact, other: Contact, friction: F64) -> Bool {
  force = (other.point - contact.point).unit()
  pressing = force.dot(contact.normal) + 1e-12
  pressing > 0.0 and force.cross(contact.normal).abs() <= friction * pressing + 1e-12
}

// Rounding can't make a margin look like enough when either angle is over the limit.
pub proof fn margin_is_exact(limit: F64, a: F64, b: F64) {
  claim if limit - max(a, b) >= 0.0 { a <= limit and b <= limit }
}
