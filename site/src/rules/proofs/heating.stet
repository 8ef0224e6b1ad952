part of heating

// Over a readable run, the two totals differ by no more than the mismatch. A run of ash adds
// nothing.
proof fn adds_a_run(lower: Heating, upper: Heating, shift: Int, from: Int, length: Int) {
  require lower.start <= from and length >= 0
  require lower.is_unbroken(from, length) and upper.is_unbroken(from + shift, length)

  spec shared =
    shared_before(lower, upper, shift, from + length) - shared_before(lower, upper, shift, from)
  spec mismatch =
    mismatch_before(lower, upper, shift, from + length) - mismatch_before(lower, upper, shift, from)
  claim if lower.at_any(from) is not none and upper.at_any(from + shift) is not none {
    (i, j) = (from - lower.start, from + shift - upper.start)
    below = lower.totals[i + length] - lower.totals[i]
    above = upper.totals[j + length] - upper.totals[j]
    shared == length
      and -mismatch <= below - above <= mismatch
      and (length > 1 or mismatch == max(below - above, above - below))
  } else {
    shared == 0 and mismatch == 0
  }

  if length > 0 { adds_a_run(lower, upper, shift, from, length - 1) }
}
