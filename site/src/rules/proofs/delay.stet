part of delay

// A fit at an allowed shift, whose mismatch may be understated.
spec fn is_floor(lower: Heating, upper: Heating, fit: Fit) -> Bool {
  is_allowed(lower, upper, fit.shift)
    and fit.shared == shared_minutes(lower, upper, fit.shift)
    and fit.mismatch <= total_mismatch(lower, upper, fit.shift)
}

spec fn is_measured(lower: Heating, upper: Heating, fit: Fit) -> Bool {
  is_floor(lower, upper, fit) and fit.mismatch == total_mismatch(lower, upper, fit.shift)
}

proof fn preference_carries(lower: Heating, upper: Heating, first: Int, second: Int, third: Int) {
  require is_allowed(lower, upper, first)
    and is_allowed(lower, upper, second)
    and is_allowed(lower, upper, third)
  require not is_preferred(lower, upper, second, first)
  require not is_preferred(lower, upper, third, second)
  claim not is_preferred(lower, upper, third, first)

  ratios_are_ordered(
    (total_mismatch(lower, upper, first), shared_minutes(lower, upper, first)),
    (total_mismatch(lower, upper, second), shared_minutes(lower, upper, second)),
    (total_mismatch(lower, upper, third), shared_minutes(lower, upper, third)),
  )
}

// Each pair is a numerator and a denominator.
proof fn ratios_are_ordered(a: (Int, Int), b: (Int, Int), c: (Int, Int)) {
  require a.1 > 0 and b.1 > 0 and c.1 > 0
  require a.0 * b.1 <= b.0 * a.1 and b.0 * c.1 <= c.0 * b.1
  claim a.0 * c.1 <= c.0 * a.1
  claim if a.0 * c.1 == c.0 * a.1 { a.0 * b.1 == b.0 * a.1 and b.0 * c.1 == c.0 * b.1 }
}
