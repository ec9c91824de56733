// Grippers, calls and checks that several modules' tests share.

import ./grasp { Contact, Grasp, Gripper, Outline, Placement, Position, Stall, refine }

// The usual gripper. A test that needs another starts from this one, and gives it another name.
pub const pads = Gripper { friction: 0.3, min_opening: 10.0, max_opening: 50.0 }

pub const closing_pads = Gripper { ..pads, min_opening: 0.0 }
pub const long_stroke_pads = Gripper { ..closing_pads, max_opening: 100.0 }

pub fn placement_of(
  outline: Outline,
  first: Position,
  second: Position,
  gripper: Gripper,
) -> Placement {
  gripper.place(outline.contact(first), outline.contact(second))
}

pub fn segments_of(grasp: Grasp) -> (Int, Int) {
  (grasp.first.position.segment, grasp.second.position.segment)
}

// Any answer but a stall fails the test.
pub fn stall_of(
  outline: Outline,
  first: Position,
  second: Position,
  gripper: Gripper,
  squared: Bool = false,
) -> Stall {
  _ = refine(outline, first, second, gripper, squared) catch Stall(stall) { return stall }
  panic("a grasp was found")
}

// A grasp or a stall has finite numbers, and a grasp is clear of any corners.
pub fn expect_sound_answer(outline: Outline, first: Position, second: Position, gripper: Gripper) {
  grasp = refine(outline, first, second, gripper) catch e {
    if e is Stall(stall) {
      expect stall.nearest.margin.is_finite() and stall.nearest.opening > 0.0
    }

    return
  }

  expect grasp.margin.is_finite() and grasp.opening.is_finite()
  if outline.corners.is_empty() { return }

  for contact in [grasp.first, grasp.second] {
    room = walked_room(outline, contact)
    expect room >= gripper.clearance and room > 0.0
  }
}

// Walks along the points in both directions, to the corners of a contact's side.
fn walked_room(outline: Outline, contact: Contact) -> F64 {
  count = outline.points.size
  var back = contact.position.segment, ahead = (back + 1) % count
  while not outline.corners.has(back) { back = (back + count - 1) % count }
  while not outline.corners.has(ahead) { ahead = (ahead + 1) % count }
  min(
    (outline.points[back] - contact.point).length(),
    (outline.points[ahead] - contact.point).length(),
  )
}
