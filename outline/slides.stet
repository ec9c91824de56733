// Slides a contact along the outline, and gives the rates at which that changes it.

part of outline

// Returns the contact that is `laps` further round the outline, or back if that's negative.
internal fn Outline.slide(self, contact: Contact, laps: F64) -> Contact {
  require laps.is_finite()

  claim @has(result)

  segment = @segment_at(contact.position)
  start = @marks[segment] + contact.position.fraction * @laps_in(segment)
  proof small_sum_is_finite(start, laps)
  lap = part_lap(start + laps)
  reached = @marks.partition_point(mark => mark <= lap) - 1
  prove 0 <= reached < @segments.size
  prove 0.0 <= @marks[reached] <= lap < @marks[reached + 1] <= 1.0
  proof share_is_fraction(@marks[reached], lap, @marks[reached + 1])
  @contact(Position { segment: reached, fraction: (lap - @marks[reached]) / @laps_in(reached) })
}

// Returns what's left after any whole laps, as `floor_mod(1.0)` would, whose range isn't proved.
fn part_lap(laps: F64) -> F64 {
  claim if laps.is_finite() { 0.0 <= result < 1.0 } by { difference_keeps_sign(laps, laps.floor()) }

  // Just short of a whole lap, the difference can round up to 1.
  part = laps - laps.floor()
  if part >= 1.0 { 0.0 } else { part }
}

inline fn Outline.laps_in(self, segment: Int) -> F64 { @marks[segment + 1] - @marks[segment] }

// Returns a contact's point and normal after a slide too small to leave its segment. If `laps` is a
// dual number whose value is 0, that gives the rates at which sliding changes them.
internal fn Outline.nudge<T: Elementary>(
  self,
  contact: Contact,
  laps: T,
) -> (Vector<T>, Vector<T>) {
  piece = @piece_at(contact.position)
  fraction = laps * (@perimeter / piece.chord.length()) + contact.position.fraction
  (piece.point(fraction), @inward_normal(piece, fraction))
}
