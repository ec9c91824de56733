// Finds the side that a contact is on, and measures how far it is from that side's corners.

part of outline

// Returns the corners at the start and the end of the side that a position is on, as indexes of
// points. They're the same if the outline has one corner.
internal fn Outline.side_at(self, position: Position) -> (Int, Int)? {
  claim if result is some((start, end)) { 0 <= start < @points.size and 0 <= end < @points.size }
  claim (result is none) == @corners.is_empty()
  claim if result is some((start, end)) and 0 <= position.segment < @points.size {
    @corners.has(start) and @corners.has(end) and every corner in @corners {
      ends_side(self, corner, position.segment) == (corner == start or corner == end)
    }
  }

  if @corners.is_empty() { return none }

  segment = @segment_at(position)
  next = @corners.partition_point(corner => corner <= segment)
  if 0 < next < @corners.size { return (@corners[next - 1], @corners[next]) }
  (@corners[@corners.size - 1], @corners[0])
}

// Returns how far a contact is from the nearer corner of its side, or infinity if it has none.
internal fn Outline.room_at(self, contact: Contact) -> F64 {
  (start, end) = @side_at(contact.position) else return F64.infinity()
  min((@points[start] - contact.point).length(), (@points[end] - contact.point).length())
}

// Says whether a contact is at least the clearance from both corners of its side, and on neither.
internal fn Outline.is_clear(self, contact: Contact, clearance: F64) -> Bool {
  claim if @has(contact) and is_length(clearance) {
    result == keeps_clear(self, contact, clearance)
  }

  prove if @side_at(contact.position) is some((start, end)) and @has(contact) {
    keeps_clear(self, contact, clearance)
      == (keeps_from(self, contact, start, clearance) and keeps_from(self, contact, end, clearance))
  }

  prove if @side_at(contact.position) is some((start, end)) {
    keeps_from(self, contact, start, clearance)
        == is_roomy((@points[start] - contact.point).length(), clearance, @resolution)
      and keeps_from(self, contact, end, clearance)
        == is_roomy((@points[end] - contact.point).length(), clearance, @resolution)
  }

  room = @room_at(contact)
  @corners.is_empty() or (room >= clearance and room > @resolution)
}
