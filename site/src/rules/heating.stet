// The heating part of a curve, and how well two of them fit when one is slid through time.
import ./curve { Curve, Tenths }

// The temperature at every minute from a section's first reading to its peak, with none for ash.
// Cooling is left out, because a sealed kiln cools everywhere at once, which would hide the delay.
pub type Heating { start: Int, temperatures: List<Tenths?> }

pub fn Heating.new(curve: Curve, longest_gap: Int) -> Heating {
  claim every minute: Int {
    result.at_any(minute)
      == if curve.peak() is some(peak) and minute <= peak.minute {
        curve.heat_at(minute, longest_gap).tenths()
      } else {
        none
      }
  }

  peak = curve.peak() else return Heating { start: 0, temperatures: [] }
  start = curve.readings[0].minute
  temperatures =
    List.filled_by(peak.minute - start + 1, i => { curve.heat_at(start + i, longest_gap).tenths() })

  Heating { start, temperatures }
}

fn Heating.at(self, minute: Int) -> Tenths? { try @temperatures.get(minute - @start) }

// The same for claims, whose minutes have no limit.
spec fn Heating.at_any(self, minute: Int) -> Tenths? { try @temperatures.get(minute - @start) }

// How many tenths of a degree it rose in all.
pub fn Heating.climb(self) -> Int {
  claim every a in @temperatures {
    every b in @temperatures {
      if a is some(low) and b is some(high) { high - low <= result }
    }
  }

  claim result == 0
    or (any a in @temperatures {
      any b in @temperatures { a is some(low) and b is some(high) and high - low == result }
    })

  readable = @temperatures.filter_map(tenths => tenths)
  (readable.max() else 0) - (readable.min() else 0)
}

// `shared` counts the minutes that were compared, and `mismatch` adds up their differences.
pub data Fit { shift: Int, shared: Int, mismatch: Int }

pub fn Fit.average_mismatch(self) -> F64 { F64(@mismatch) / F64(@shared) }

pub spec fn shared_minutes(lower: Heating, upper: Heating, shift: Int) -> Int {
  range_list(lower.start, lower.start + lower.temperatures.size).count(minute => {
    lower.at_any(minute) is not none and upper.at_any(minute + shift) is not none
  })
}

spec fn total_mismatch(lower: Heating, upper: Heating, shift: Int) -> Int {
  range_list(lower.start, lower.start + lower.temperatures.size).sum(minute => {
    match (lower.at_any(minute), upper.at_any(minute + shift)) {
      (some(a), some(b)) => max(a, b) - min(a, b)
      else => 0
    }
  })
}

// Compares the lower section with the upper one as it was `shift` minutes later.
pub fn compare(lower: Heating, upper: Heating, shift: Int) -> Fit {
  // A minute that's ash on either side adds nothing to either total.
  claim result.shift == shift
  claim result.shared == shared_minutes(lower, upper, shift)
  claim result.mismatch == total_mismatch(lower, upper, shift)

  var shared = 0, mismatch = 0
  for minute in lower.start..lower.start + lower.temperatures.size {
    if lower.at(minute) is some(below) and upper.at(minute + shift) is some(above) {
      shared += 1
      mismatch += (below - above).abs()
    }
  }

  Fit { shift, shared, mismatch }
}

// No minute inside a long gap ever has a temperature to compare.
pub proof fn long_gaps_are_empty(curve: Curve, longest_gap: Int, i: Int, minute: Int) {
  require 1 <= i < curve.readings.size
  require curve.readings[i - 1].minute < minute < curve.readings[i].minute
  require curve.readings[i].minute - curve.readings[i - 1].minute > longest_gap
  claim Heating(curve, longest_gap).at_any(minute) is none
}
