part of heating

// Over a readable run, the two totals differ by no more than the mismatch. A run of ash adds
// nothing.
proof fn adds_a_run(lower: Heating, upper: Heating, shift: Int, from: Int, length: Int) {
  require lower.start <= from and length >= 0
  require lower.is_unbroken(from, length) and upper.is_unbroken(from + shift, length)

  spec shared =
    shared_before(lower, upper, shift, from + length) - shared_before(lower, upper, shift, from)
  spec mismatch =
    mismatch_before(lower, upper, shift, from + length) - mismatch_before(lower, upper, shift, from)
  claim if lower.at_any(from) is not none and upper.at_any(from + shift) is not none {
    (i, j) = (from - lower.start, from + shift - upper.start)
    below = lower.totals[i + length] - lower.totals[i]
    above = upper.totals[j + length] - upper.totals[j]
    shared == length
      and -mismatch <= below - above <= mismatch
      and (length > 1 or mismatch == max(below - above, above - below))
  } else {
    shared == 0 and mismatch == 0
  }

  if length > 0 { adds_a_run(lower, upper, shift, from, length - 1) }
}

// At the next shift, each minute of a run is compared with the neighbor of the one that it was.
// So only the minute at the run's trailing end can add more than a step of the upper curve.
proof fn slides_a_run(
  lower: Heating,
  upper: Heating,
  last: Int,
  shift: Int,
  from: Int,
  length: Int,
) {
  require lower.start <= from and length >= 1 and (shift == last + 1 or shift == last - 1)
  require lower.is_unbroken(from, length) and upper.is_unbroken(from + shift, length)

  spec end = from + length
  spec was = mismatch_before(lower, upper, last, end) - mismatch_before(lower, upper, last, from)
  claim was >= 0
  claim if lower.at_any(from) is not none and upper.at_any(from + shift) is not none {
    j = from + shift - upper.start
    (inner_from, inner_end) = if shift > last { (from + 1, end) } else { (from, end - 1) }
    inner_was = mismatch_before(lower, upper, last, inner_end)
      - mismatch_before(lower, upper, last, inner_from)
    inner = mismatch_before(lower, upper, shift, inner_end)
      - mismatch_before(lower, upper, shift, inner_from)
    inner_was <= was and inner <= inner_was + upper.travels[j + length - 1] - upper.travels[j]
  }

  if length > 1 { slides_a_run(lower, upper, last, shift, from, length - 1) }
}
