// The moves that the search makes where gradient steps can't help: off a corner, round one, or
// just aside.

import ./gripper { Gripper, Placement }
import ./outline { Contact, Outline, Position }

// A start that is this share of a segment from a corner is well clear of its rounding.
const toehold = 1e-3

// Returns a contact as it is, or if it's on a corner, just inside its own side.
pub fn off_corner(outline: Outline, contact: Contact) -> Contact {
  claim if outline.has(contact) { outline.has(result) }

  if outline.is_clear(contact, 0.0) { return contact }

  fraction = contact.position.fraction.clamp(toehold, 1.0 - toehold)
  outline.contact(Position { ..contact.position, fraction })
}

// The cost jumps at a corner, and its slope says nothing of what's beyond. So this returns the
// placements that have one contact or both just round a corner of its side, nearest first.
pub fn detours(outline: Outline, gripper: Gripper, start: Placement) -> List<Placement> {
  claim if start.is_on(outline, gripper) {
    every detour in result { detour.is_on(outline, gripper) }
  }

  firsts = round_corners(outline, start.first)
  var placements = firsts.map(first => gripper.place(first, start.second))
  for second in round_corners(outline, start.second) {
    placements.push(gripper.place(start.first, second))
    for first in firsts { placements.push(gripper.place(first, second)) }
  }

  placements.sorted_by(each => {
    (each.first.point - start.first.point).length()
      + (each.second.point - start.second.point).length()
  })
}

// Returns the contacts that are just round the corners at both ends of a contact's side.
fn round_corners(outline: Outline, contact: Contact) -> List<Contact> {
  claim every each in result { outline.has(each) }

  (start, end) = outline.side_at(contact.position) else return []
  [
    outline.contact(Position { segment: start - 1, fraction: 1.0 - toehold }),
    outline.contact(Position { segment: end, fraction: toehold }),
  ]
}

// Returns a contact moved about this far toward its segment's further end, and so off any corner
// that it's on. Returns none if the segment is too short for that.
pub fn eased(outline: Outline, contact: Contact, distance: F64) -> Contact? {
  claim if result is some(moved) { outline.has(moved) }

  Position { segment, fraction } = contact.position
  share = distance / outline.piece_at(contact.position).chord.length()
  reached = if fraction < 0.5 { fraction + share } else { fraction - share }
  if 0.0 <= reached <= 1.0 {
    outline.contact(Position { segment, fraction: reached })
  } else {
    none
  }
}
