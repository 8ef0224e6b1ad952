part of pairing

// No stretch of two hours or more that begins at `from` and ends in this range costs over `most`.
spec fn Pairing.costs_at_most(self, from: Int, first_end: Int, past_ends: Int, most: Int) -> Bool {
  every to in max(from + 120, first_end)..past_ends { @cost(from, to) <= most }
}

proof fn no_part_costs_more(paired: Pairing, first: Int, last: Int, most: Int) {
  require paired.idles(first, last)
  require every from in first..first + 120 {
    paired.costs_at_most(from, last - 119, last + 1, most)
  }

  claim every from in first..=last {
    every to in from + 120..=last { paired.cost(from, to) <= most }
  } by {
    widening_costs_more(paired, first, last, most, from, to)
  }
}

// Widens a stretch by two hours at a time, until it's one of those whose cost is known.
proof fn widening_costs_more(
  paired: Pairing,
  first: Int,
  last: Int,
  most: Int,
  from: Int,
  to: Int,
) {
  require paired.idles(first, last) and first <= from and from + 120 <= to <= last
  require every early in first..first + 120 {
    paired.costs_at_most(early, last - 119, last + 1, most)
  }

  claim paired.cost(from, to) <= most
  decreases from - first + last - to

  if from >= first + 120 {
    // The neighbor gained more in these two hours, so taking them in adds to the cost.
    prove paired.idles_from(from - 120)
    widening_costs_more(paired, first, last, most, from - 120, to)
  } else if to <= last - 120 {
    widening_costs_more(paired, first, last, most, from, to + 120)
  }
}
