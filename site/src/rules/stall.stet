// Finds where a section stopped climbing while its neighbor, at the same stage, went on.
import ./curve { Curve, Reading }
import ./firing { Scale }
import ./pairing { Pairing, window }

// Idling is a stall once it has cost this many degrees Celsius.
const least_loss = 80

// A reading within this many degrees Celsius of a section's peak shows that it isn't cooling yet.
const near_peak = 20

// These are minutes on the stalled section's own clock.
pub data Stall { from: Int, to: Int }

// A section is cooling once no reading within 20 °C, or 36 °F, of its peak is still to come.
pub spec fn is_cooling(own: Curve, minute: Int, scale: Scale) -> Bool {
  margin = if scale == :celsius { 200 } else { 360 }
  every reading in own.readings {
    if reading.minute >= minute {
      any hotter in own.readings { hotter.tenths - reading.tenths > margin }
    }
  }
}

fn last_before_cooling(own: Curve, scale: Scale) -> Reading? {
  claim (result is none) == own.readings.is_empty()
  claim if result is some(last) {
    every minute: Int { is_cooling(own, minute, scale) == (minute > last.minute) }
  }

  peak = try own.peak()
  own.readings.last_where(reading => peak.tenths - reading.tenths <= scale.tenths_in(near_peak))
}

// The whole rule: idling that cost over 80 °C, or 144 °F, and ended before any cooling.
pub spec fn is_stall(paired: Pairing, own: Curve, from: Int, to: Int) -> Bool {
  paired.idles(from, to)
    and paired.cost(from, to) > (if paired.scale == :celsius { 800 } else { 1440 })
    and not is_cooling(own, to, paired.scale)
}

// `lag` is how much later this section heated than its neighbor. Only the costliest stall is given.
pub fn find(own: Curve, neighbor: Curve, lag: Int, longest_gap: Int, scale: Scale) -> Stall? {
  claim if result is some(found) {
    every minute in found.from..=found.to { not is_cooling(own, minute, scale) }
  }

  claim if result is some(found) {
    every minute in found.from..=found.to { own.is_readable(minute, longest_gap) }
  }

  spec compared = Pairing(own, neighbor, lag, longest_gap, scale)
  claim if result is some(found) { is_stall(compared, own, found.from, found.to) }

  paired = Pairing(own, neighbor, lag, longest_gap, scale)
  cooling_after = (try last_before_cooling(own, scale)).minute
  var worst: Stall? = none, worst_loss = scale.tenths_in(least_loss)
  for (from, run_end) in paired.idle_runs() {
    invariant if worst is some(found) { is_stall(paired, own, found.from, found.to) }

    to = min(paired.costliest_end(from, run_end), cooling_after)
    if to - from >= window and paired.loss(from, to) > worst_loss {
      worst_loss = paired.loss(from, to)
      worst = Stall { from, to }
    }
  }

  worst
}
