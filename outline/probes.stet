// Probes what is behind a contact, where the jaw would be: open air, a loop, a cut or a wall.

part of outline

// A point that is this many times the resolution from the curve is clear of its rounding.
const probe_depth = 16.0

// This share of a segment into a cut, a probe is well past its mouth.
const mouth_depth = 1e-3

// Says whether a jaw at this contact is outside the part. It always is, unless the curve touches or
// crosses itself, which can bury a contact in the part or put it on a loop that is inside out.
internal fn Outline.is_on_surface(self, contact: Contact) -> Bool {
  if not @is_open_behind(contact.position) { return false }

  // At the very mouth of a cut, a probe can slip out past the other wall, so this looks further in.
  fraction = contact.position.fraction.clamp(mouth_depth, 1.0 - mouth_depth)
  further = Position { ..contact.position, fraction }
  @corners.is_empty()
    or further == contact.position
    or not @is_touched(contact)
    or @is_open_behind(further)
}

// Says whether another segment lies right against this contact and leaves a jaw no room, as in a
// cut of no width. Unless the outline crosses itself, every other contact is on the surface.
internal fn Outline.is_shut_in(self, contact: Contact) -> Bool {
  @is_touched(contact) and not @is_on_surface(contact)
}

// Says whether a line straight out of the part from a contact meets no other segment within the
// clearance. A gap of just the clearance is enough.
internal fn Outline.has_room_behind(self, contact: Contact, clearance: F64) -> Bool {
  clearance <= 0.0 or not @is_met_along_normal(contact, from: contact.point, length: clearance)
}

// Says whether another segment passes so near a contact that a probe could cross it.
fn Outline.is_touched(self, contact: Contact) -> Bool {
  reach = 2.0 * probe_depth * @resolution
  @is_met_along_normal(contact, from: contact.point + contact.normal * reach, length: 2.0 * reach)
}

// Says whether a probe just behind a position is outside the part.
fn Outline.is_open_behind(self, position: Position) -> Bool {
  piece = @piece_at(position)
  fraction = @out_of_notches(position)
  backward = @inward_normal(piece, fraction) * (-probe_depth * @resolution)
  probe = piece.point(fraction) + backward
  layers = @layers_at(probe, detail: @resolution)
  if layers == 0.0 { return true }

  // A thin wall is also inside out where one face bulges through the other. But its chords don't
  // cross, and its normals still point into what they enclose. A contact on a straight face is on
  // its chord, so that is checked there too, in case other chords cross it right at a corner.
  layers < 0.0
    and @is_chord_on_surface(piece, backward)
    and (not piece.is_straight or @layers_at(probe, detail: F64.infinity()) == 0.0)
}

// At the very tip of a sharp notch, a probe behind one wall would land in the other. This returns a
// position's fraction, moved just far enough out for the probe to fit.
fn Outline.out_of_notches(self, position: Position) -> F64 {
  segment = @segment_at(position)
  length = @segments[segment].chord.length()
  lowest = min(@notch_tip(segment) / length, 0.5)
  highest = 1.0 - min(@notch_tip((segment + 1) % @points.size) / length, 0.5)
  min(max(position.fraction, lowest), highest)
}

// Returns how far from a point a notch is too narrow to probe, which is 0 if it's no notch's
// corner.
fn Outline.notch_tip(self, index: Int) -> F64 {
  proved require 0 <= index < @points.size

  if not @is_corner[index] { return 0.0 }

  incoming = @piece_at(Position { segment: index - 1 }).chord.unit()
  outgoing = @segments[index].chord.unit()
  is_notch = (incoming.cross(outgoing) < 0.0) != @is_clockwise
  if is_notch {
    2.0 * probe_depth * @resolution / (incoming + outgoing).length()
  } else {
    0.0
  }
}

// Says whether a whole chord is on the outside of what the chords enclose.
fn Outline.is_chord_on_surface(self, piece: Segment, backward: Point) -> Bool {
  @layers_at(piece.start + piece.chord / 2.0 + backward, detail: F64.infinity()) == 0.0
    and not @segments.any(other => {
      piece.straddles(other, @resolution) and other.straddles(piece, @resolution)
    })
}

// Returns how many times the curve winds round a point: 0 outside the part, 1 inside it, and -1 in
// a loop that runs the other way. With an infinite `detail`, it follows the chords instead.
fn Outline.layers_at(self, probe: Point, detail: F64) -> F64 {
  count = @points.size
  var angle = 0.0, at = 0
  while at < count {
    decreases count - at

    // Segments that are too short to reach the probe sweep what a straight line across them does.
    next = @first_to_reach(at, (@points[at] - probe).length())
    if next > at {
      angle += probe.angle_along(@points[at], @points[next % count])
      at = next
    } else {
      angle += @segments[at].swept_angle(probe, detail)
      at += 1
    }
  }

  (angle / if @is_clockwise { -tau } else { tau }).round()
}

// Says whether any segment but a contact's own meets a line that runs outward along its normal,
// short of the line's far end.
fn Outline.is_met_along_normal(self, contact: Contact, from: Point, length: F64) -> Bool {
  var at = 0
  while at < @points.size {
    decreases @points.size - at

    next = @first_to_reach(at, (@points[at] - from).length() - length)
    if next > at {
      at = next
    } else if at != contact.position.segment
        and @segments[at].meets(from, -contact.normal, length, detail: @resolution) {
      return true
    } else {
      at += 1
    }
  }

  false
}

// Returns the first segment from `at` on that could get this far from where `at` starts. Skipping
// to it keeps a search quick on an outline with many points.
fn Outline.first_to_reach(self, at: Int, distance: F64) -> Int {
  proved require 0 <= at < @points.size

  harmless = @marks[at] + distance / @perimeter / 2.0
  @marks.partition_point(mark => mark <= harmless) - 1
}
