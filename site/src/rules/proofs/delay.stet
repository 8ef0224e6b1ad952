part of delay

// A fit at an allowed shift, whose mismatch may be understated.
spec fn is_floor(lower: Heating, upper: Heating, fit: Fit) -> Bool {
  is_allowed(lower, upper, fit.shift)
    and fit.shared == shared_minutes(lower, upper, fit.shift)
    and fit.mismatch <= total_mismatch(lower, upper, fit.shift)
}

spec fn is_measured(lower: Heating, upper: Heating, fit: Fit) -> Bool {
  is_floor(lower, upper, fit) and fit.mismatch == total_mismatch(lower, upper, fit.shift)
}
