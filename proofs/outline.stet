// Facts about floats that show an outline's indexes and fractions to be in range.

part of outline

proof fn small_sum_is_finite(small: F64, other: F64) {
  require -4.0 <= small <= 4.0, other.is_finite()
  claim (small + other).is_finite()

  prove -4.0 + F64.min_value() <= -4.0 + other and 4.0 + other <= 4.0 + F64.max_value()
}

proof fn difference_keeps_sign(a: F64, b: F64) {
  claim if a.is_finite() and b.is_finite() and b <= a { 0.0 <= a - b }
}

proof fn half_span_is_finite(low: F64, high: F64) {
  claim if low.is_finite() and high.is_finite() and low <= high {
    0.0 <= high / 2.0 - low / 2.0 < F64.infinity()
  }

  if low.is_finite() and high.is_finite() and low <= high {
    prove F64.min_value() / 2.0 <= low / 2.0
    prove high / 2.0 <= F64.max_value() / 2.0
    difference_is_finite(high / 2.0, low / 2.0)
  }
}

proof fn difference_is_finite(a: F64, b: F64) {
  require -largest_half <= b <= a <= largest_half
  claim a - b <= F64.max_value()

  prove largest_half - b <= largest_half - (-largest_half)
}

const largest_half = F64.max_value() / 2.0

// Says that no point is at the one before it, so that no chord between them has a length of 0.
spec fn is_spread(points: [Point]) -> Bool {
  every i in 1..points.size { (points[i] - points[i - 1]).length() != 0.0 }
}

proof fn headroom_keeps_finite(perimeter: F64) {
  claim if (perimeter * headroom).is_finite() { perimeter.is_finite() }
}

proof fn share_is_fraction(low: F64, lap: F64, high: F64) {
  claim if 0.0 <= low <= lap < high <= 1.0 { 0.0 <= (lap - low) / (high - low) <= 1.0 }
}

spec fn is_roomy(room: F64, clearance: F64, resolution: F64) -> Bool {
  room >= clearance and room > resolution
}
