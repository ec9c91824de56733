// The terms that the claims use. They're written apart from the code that they judge, so that one
// slip can't change both.

import ./outline { Contact }

pub spec fn distance(a: Contact, b: Contact) -> F64 {
  (b.point.x - a.point.x).hypot(b.point.y - a.point.y)
}

// The angle between a contact's normal and the line from it to the other contact.
pub spec fn off_normal(contact: Contact, other: Contact) -> F64 {
  x = (other.point.x - contact.point.x) / distance(contact, other)
  y = (other.point.y - contact.point.y) / distance(contact, other)
  (contact.normal.x * y - contact.normal.y * x).atan2(contact.normal.x * x + contact.normal.y * y)
    .abs()
}

pub spec fn margin(a: Contact, b: Contact, friction: F64) -> F64 {
  friction.atan() - max(off_normal(a, b), off_normal(b, a))
}

pub spec fn grips(contact: Contact, other: Contact, friction: F64) -> Bool {
  force = (other.point - contact.point).unit()
  pressing = force.dot(contact.normal) + 1e-12
  pressing > 0.0 and force.cross(contact.normal).abs() <= friction * pressing + 1e-12
}

// Rounding can't make a margin look like enough when either angle is over the limit.
pub proof fn margin_is_exact(limit: F64, a: F64, b: F64) {
  claim if limit - max(a, b) >= 0.0 { a <= limit and b <= limit }
}
