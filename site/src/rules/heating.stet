// The heating part of a curve, and how well two of them fit when one is slid through time.
import ./curve { Curve, Tenths }

part proofs/heating

// Curves that are further apart than this many tenths of a degree aren't at the same stage.
const nearness = 2000

// These ranges follow from those of Minute and Tenths, and spare JavaScript its BigInts.
type Span = Int where 0 <= it <= 10_000_000_001
type Total = Int where -1000 * 10_000_000_001 <= it <= 35_000 * 10_000_000_001

// The temperature at every minute from a section's first reading to its peak, with none for ash.
// Cooling is left out, because a sealed kiln cools everywhere at once, which would hide the delay.
// The other lists let `compare` and `compare_next` take many minutes at once.
pub type Heating {
  start: Int,
  temperatures: List<Tenths?>,
  totals: List<Total>,
  run_lengths: List<Int>,
  travels: List<Int>,
}
  claim are_totals(@totals, @temperatures)
  claim are_run_lengths(@run_lengths, @temperatures)
  claim are_travels(@travels, @temperatures)

pub fn Heating.new(curve: Curve, longest_gap: Int) -> Heating {
  claim every minute: Int {
    result.at_any(minute)
      == if curve.peak() is some(peak) and minute <= peak.minute {
        curve.heat_at(minute, longest_gap).tenths()
      } else {
        none
      }
  }

  peak = curve.peak() else return heating_from(0, [])
  start = curve.readings[0].minute
  temperatures =
    List.filled_by(peak.minute - start + 1, i => { curve.heat_at(start + i, longest_gap).tenths() })

  heating_from(start, temperatures)
}

fn heating_from(start: Int, take temperatures: List<Tenths?>) -> Heating {
  (totals, run_lengths) = (totals_of(temperatures), run_lengths_of(temperatures))
  travels = travels_of(temperatures)
  Heating { start, temperatures, totals, run_lengths, travels }
}

// Each total adds up the temperatures before its position.
spec fn are_totals(totals: [Total], temperatures: [Tenths?]) -> Bool {
  totals.size == temperatures.size + 1
    and (every i, tenths in temperatures { totals[i + 1] == totals[i] + (tenths else 0) })
}

fn totals_of(temperatures: [Tenths?]) -> List<Total> {
  claim are_totals(result, temperatures)

  var totals: List<Total> = [0]
  for i, tenths in temperatures { totals.push(totals[i] + (tenths else 0)) }

  totals
}

// From each position, this many minutes in a row are all ash or all readable.
spec fn are_run_lengths(lengths: [Int], temperatures: [Tenths?]) -> Bool {
  lengths.size == temperatures.size
    and (every i, length in lengths { is_run(temperatures, i, length) })
}

spec fn is_run(temperatures: [Tenths?], from: Int, length: Int) -> Bool {
  0 <= from < from + length <= temperatures.size
    and (every i in from..from + length {
      (temperatures[i] is none) == (temperatures[from] is none)
    })
}

fn run_lengths_of(temperatures: [Tenths?]) -> List<Int> {
  claim are_run_lengths(result, temperatures)

  var lengths = List.filled(temperatures.size, 1)
  for i in reverse 1..temperatures.size {
    if (temperatures[i - 1] is none) == (temperatures[i] is none) {
      lengths[i - 1] = lengths[i] + 1
    }
  }

  lengths
}

// Each travel adds up the rises and the falls as far as its position, taking ash as 0.
spec fn are_travels(travels: [Int], temperatures: [Tenths?]) -> Bool {
  travels.size == temperatures.size
    and (every i in 1..travels.size {
      travels[i] == travels[i - 1] + ((temperatures[i] else 0) - (temperatures[i - 1] else 0)).abs()
    })
}

fn travels_of(temperatures: [Tenths?]) -> List<Int> {
  claim are_travels(result, temperatures)

  var travels = List.filled(temperatures.size, 0)
  for i in 1..temperatures.size {
    travels[i] = travels[i - 1] + ((temperatures[i] else 0) - (temperatures[i - 1] else 0)).abs()
  }

  travels
}

fn Heating.at(self, minute: Int) -> Tenths? { try @temperatures.get(minute - @start) }

// The same for claims, whose minutes have no limit.
spec fn Heating.at_any(self, minute: Int) -> Tenths? { try @temperatures.get(minute - @start) }

// How many tenths of a degree it spans, in the minutes at which it's near `other` as that was
// `shift` minutes later.
pub fn Heating.climb_beside(self, other: Heating, shift: Int) -> Int {
  claim every a in 0..@temperatures.size {
    every b in 0..@temperatures.size {
      if @beside(other, shift, a) is some(low) and @beside(other, shift, b) is some(high) {
        high - low <= result
      }
    }
  }

  claim result == 0
    or (any a in 0..@temperatures.size {
      any b in 0..@temperatures.size {
        @beside(other, shift, a) is some(low)
          and @beside(other, shift, b) is some(high)
          and high - low == result
      }
    })

  compared: List<Tenths?> = List.filled_by(@temperatures.size, i => {
    (own, others) = (try @temperatures[i], try other.at(@start + i + shift))
    if (own - others).abs() <= nearness { own } else { none }
  })

  readable = compared.filter_map(tenths => tenths)
  (readable.max() else 0) - (readable.min() else 0)
}

spec fn Heating.beside(self, other: Heating, shift: Int, position: Int) -> Tenths? {
  (own, others) = (try @at_any(@start + position), try other.at_any(@start + position + shift))
  if others - 2000 <= own <= others + 2000 { own } else { none }
}

// `shared` counts the minutes that were compared, and `mismatch` adds up their differences.
pub data Fit { shift: Int, shared: Int, mismatch: Int }

pub spec fn shared_minutes(lower: Heating, upper: Heating, shift: Int) -> Int {
  opaque
  shared_before(lower, upper, shift, lower.start + lower.temperatures.size)
}

spec fn shared_before(lower: Heating, upper: Heating, shift: Int, end: Int) -> Int {
  range_list(lower.start, end).count(minute => {
    lower.at_any(minute) is not none and upper.at_any(minute + shift) is not none
  })
}

pub spec fn total_mismatch(lower: Heating, upper: Heating, shift: Int) -> Int {
  opaque
  mismatch_before(lower, upper, shift, lower.start + lower.temperatures.size)
}

spec fn mismatch_before(lower: Heating, upper: Heating, shift: Int, end: Int) -> Int {
  range_list(lower.start, end).sum(minute => {
    match (lower.at_any(minute), upper.at_any(minute + shift)) {
      (some(a), some(b)) => max(a, b) - min(a, b)
      else => 0
    }
  })
}

// Compares the lower section with the upper one as it was `shift` minutes later. A longer stride is
// quicker, and gives a floor under the mismatch, since differences within one stride may cancel.
pub fn compare(lower: Heating, upper: Heating, shift: Int, stride: Int = 1) -> Fit {
  require stride >= 1

  // A minute that's ash on either side adds nothing to either total.
  claim result.shift == shift
  claim result.shared == shared_minutes(lower, upper, shift)
  claim result.mismatch <= total_mismatch(lower, upper, shift)
  claim if stride == 1 { result.mismatch == total_mismatch(lower, upper, shift) }

  end = lower.start + lower.temperatures.size
  var shared = 0, mismatch = 0, minute = lower.start
  while minute < end {
    invariant shared == shared_before(lower, upper, shift, minute)
    invariant mismatch <= mismatch_before(lower, upper, shift, minute)
    invariant if stride == 1 { mismatch == mismatch_before(lower, upper, shift, minute) }

    length = min(lower.run_from(minute, end - minute), upper.run_from(minute + shift, end - minute))
    proof adds_a_run(lower, upper, shift, minute, length)
    if lower.at(minute) is not none and upper.at(minute + shift) is not none {
      shared += length
      mismatch += mismatch_in_run(lower, upper, shift, minute, length, stride)
    }

    minute += length
  }

  Fit { shift, shared, mismatch }
}

// Nearly all of a search's time is spent here.
fn mismatch_in_run(
  lower: Heating,
  upper: Heating,
  shift: Int,
  from: Int,
  length: Span,
  stride: Span,
) -> Int {
  proved require stride >= 1 and length >= 1
  proved require lower.is_unbroken(from, length) and upper.is_unbroken(from + shift, length)
  proved require lower.at_any(from) is not none and upper.at_any(from + shift) is not none
  spec before = mismatch_before(lower, upper, shift, from)
  spec exact = mismatch_before(lower, upper, shift, from + length) - before
  claim result <= exact and (stride > 1 or result == exact)

  below = lower.totals[from - lower.start..][..length + 1]
  above = upper.totals[from + shift - upper.start..][..length + 1]
  var mismatch: Total = 0, lead = below[0] - above[0], done: Span = 0
  while done + stride < length {
    spec so_far = mismatch_before(lower, upper, shift, from + done) - before

    invariant mismatch <= so_far and (stride > 1 or mismatch == so_far)
    invariant done < length and lead == below[done] - above[done]

    proof adds_a_run(lower, upper, shift, from + done, stride)
    done += stride
    mismatch += (below[done] - above[done] - lead).abs()
    lead = below[done] - above[done]
  }

  proof adds_a_run(lower, upper, shift, from + done, length - done)
  mismatch + (below[length] - above[length] - lead).abs()
}

// Given a ceiling over the mismatch at one shift, this quickly gives one for the next, either way.
// A minute's slide can add no more than the upper curve travels, and a minute at each end of a run.
pub fn compare_next(lower: Heating, upper: Heating, last: Fit, step: Int) -> Fit {
  proved require step is -1 | 1 and last.mismatch >= total_mismatch(lower, upper, last.shift)
  claim result.shift == last.shift + step
  claim result.shared == shared_minutes(lower, upper, result.shift)
  claim result.mismatch >= total_mismatch(lower, upper, result.shift)

  (shift, end) = (last.shift + step, lower.start + lower.temperatures.size)
  var shared = 0, added = 0, minute = lower.start
  while minute < end {
    invariant shared == shared_before(lower, upper, shift, minute)
    invariant mismatch_before(lower, upper, shift, minute)
      <= mismatch_before(lower, upper, last.shift, minute) + added

    length = min(lower.run_from(minute, end - minute), upper.run_from(minute + shift, end - minute))
    proof adds_a_run(lower, upper, shift, minute, length)
    proof slides_a_run(lower, upper, last.shift, shift, minute, length)
    if lower.at(minute) is not none and upper.at(minute + shift) is not none {
      travels = upper.travels[minute + shift - upper.start..][..length]
      shared += length
      added += travels[length - 1] - travels[0]
      added += apart(lower, upper, shift, minute) + apart(lower, upper, shift, minute + length - 1)
    }

    minute += length
  }

  Fit { shift, shared, mismatch: last.mismatch + added }
}

fn apart(lower: Heating, upper: Heating, shift: Int, minute: Int) -> Int {
  (some(below), some(above)) =
    (lower.at(minute), upper.at(minute + shift)) else panic("a shared minute is readable")
  (below - above).abs()
}

// How many minutes from this one, up to `most`, are all ash or all readable.
fn Heating.run_from(self, minute: Int, most: Int) -> Int {
  claim if most >= 1 { 1 <= result <= most and @is_unbroken(minute, result) }

  min(
    most,
    if minute < @start { @start - minute } else { @run_lengths.get(minute - @start) else most },
  )
}

spec fn Heating.is_unbroken(self, from: Int, length: Int) -> Bool {
  every minute in from..from + length { (@at_any(minute) is none) == (@at_any(from) is none) }
}

// No minute inside a long gap ever has a temperature to compare.
pub proof fn long_gaps_are_empty(curve: Curve, longest_gap: Int, i: Int, minute: Int) {
  require 1 <= i < curve.readings.size
  require curve.readings[i - 1].minute < minute < curve.readings[i].minute
  require curve.readings[i].minute - curve.readings[i - 1].minute > longest_gap
  claim Heating(curve, longest_gap).at_any(minute) is none
}
