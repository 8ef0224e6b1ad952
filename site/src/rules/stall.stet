// Finds where a section stopped climbing while its neighbor, at the same stage, went on.
import ./curve { Curve, Minute, Reading }
import ./firing { Scale }
import ./pairing { Pairing, window }

// Idling is a stall once it has cost this many degrees Celsius.
const least_loss = 80

// A reading within this many degrees Celsius of a section's peak shows that it isn't cooling yet.
const near_peak = 20

// These are minutes on the stalled section's own clock.
pub data Stall { from: Int, to: Int }

// A section is cooling once no reading within 20 °C, or 36 °F, of its peak is still to come.
pub spec fn is_cooling(own: Curve, minute: Int, scale: Scale) -> Bool {
  margin = if scale == :celsius { 200 } else { 360 }
  every reading in own.readings {
    if reading.minute >= minute {
      any hotter in own.readings { hotter.tenths - reading.tenths > margin }
    }
  }
}

fn last_before_cooling(own: Curve, scale: Scale) -> Reading? {
  claim (result is none) == own.readings.is_empty()
  claim if result is some(last) {
    every minute: Int { is_cooling(own, minute, scale) == (minute > last.minute) }
  }

  peak = try own.peak()
  own.readings.last_where(reading => peak.tenths - reading.tenths <= scale.tenths_in(near_peak))
}

// The whole rule: idling that cost over 80 °C, or 144 °F, and ended before any cooling.
pub spec fn is_stall(paired: Pairing, own: Curve, stretch: Stall) -> Bool {
  Stall { from, to } = stretch
  paired.idles(from, to)
    and paired.cost(from, to) > (if paired.scale == :celsius { 800 } else { 1440 })
    and not is_cooling(own, to, paired.scale)
}

// What to show for a section. It's the costliest stall that's whole, or failing that the costliest
// of all, and it's none only if no stretch is a stall.
pub spec fn is_worst(paired: Pairing, own: Curve, shown: Stall?) -> Bool {
  found = shown else return every other: Stall { not is_stall(paired, own, other) }
  is_stall(paired, own, found)
    and (every other: Stall {
      if is_stall(paired, own, other) {
        costs_no_more = paired.cost(other.from, other.to) <= paired.cost(found.from, found.to)
        if is_whole(paired, own, other) {
          is_whole(paired, own, found) and costs_no_more
        } else {
          is_whole(paired, own, found) or costs_no_more
        }
      }
    })
}

spec fn is_whole(paired: Pairing, own: Curve, stretch: Stall) -> Bool {
  last_before_cooling(own, paired.scale) is some(last)
    and paired.is_whole(stretch.from, stretch.to, last.minute)
}

// `delay` is how much later this section heated than its neighbor.
pub fn find(own: Curve, neighbor: Curve, delay: Int, longest_gap: Int, scale: Scale) -> Stall? {
  claim if result is some(found) {
    every minute in found.from..=found.to { not is_cooling(own, minute, scale) }
  }

  claim if result is some(found) {
    every minute in found.from..=found.to { own.is_readable(minute, longest_gap) }
  }

  claim is_worst(Pairing(own, neighbor, delay, longest_gap, scale), own, result)

  paired = Pairing(own, neighbor, delay, longest_gap, scale)
  cooling_after = (try last_before_cooling(own, scale)).minute
  if worst_of(paired, whole_runs(paired, cooling_after)) is some(worst) { return worst }

  // A whole run can cost less than a part of it, as when it begins with the end of a quick climb.
  worst_of(paired, costliest_parts(paired, cooling_after))
}

// Each run of idling, up to where it had cost the most or to `until`.
fn whole_runs(paired: Pairing, until: Minute) -> List<Stall> {
  claim every run in result { paired.is_whole(run.from, run.to, until) }
  claim every run: Stall {
    if paired.is_whole(run.from, run.to, until) { result.has(run) }
  }

  runs = paired.idle_runs()
  var wholes = List<Stall>()
  for i, (from, end) in runs {
    invariant every (start, _) in runs[..i] {
      every run: Stall {
        if run.from == start and paired.is_whole(run.from, run.to, until) { wholes.has(run) }
      }
    }

    if from + window > until { continue }
    wholes.push(Stall { from, to: min(paired.costliest_end(from, end), until) })
  }

  wholes
}

// The costliest part of each run of idling that's over by `until`.
fn costliest_parts(paired: Pairing, until: Minute) -> List<Stall> {
  claim every part in result { paired.idles(part.from, part.to) and part.to <= until }
  claim every other: Stall {
    if paired.idles(other.from, other.to) and other.to <= until {
      has_as_costly(paired, result, other)
    }
  }

  runs = paired.idle_runs()
  var parts = List<Stall>()
  for i, (start, end) in runs {
    invariant every (first, last) in runs[..i] {
      every other: Stall {
        if first <= other.from and other.from + 120 <= other.to <= min(last, until) {
          has_as_costly(paired, parts, other)
        }
      }
    }

    if start + window > until { continue }
    (from, to) = paired.costliest_part(start, min(end, until))
    parts.push(Stall { from, to })
  }

  parts
}

spec fn has_as_costly(paired: Pairing, stretches: [Stall], other: Stall) -> Bool {
  any stretch in stretches {
    paired.cost(other.from, other.to) <= paired.cost(stretch.from, stretch.to)
  }
}

// The first of the costliest, if that cost enough to be a stall.
fn worst_of(paired: Pairing, stretches: [Stall]) -> Stall? {
  spec least = if paired.scale == :celsius { 800 } else { 1440 }
  spec most = if result is some(found) { paired.cost(found.from, found.to) } else { least }
  claim if result is some(found) { stretches.has(found) and most > least }
  claim every other in stretches { paired.cost(other.from, other.to) <= most }

  worst = try stretches.max_by(stretch => paired.loss(stretch.from, stretch.to))
  if paired.loss(worst.from, worst.to) > paired.scale.tenths_in(least_loss) { worst } else { none }
}

// A section that gained over 20 °C, or 36 °F, in every two readable hours until it began to cool is
// never blamed, whatever its neighbor did.
pub proof fn steady_climbs_never_stall(
  own: Curve,
  neighbor: Curve,
  delay: Int,
  longest_gap: Int,
  scale: Scale,
) {
  require every minute: Minute {
    match (
      own.heat_at(minute, longest_gap).tenths(),
      own.heat_at(minute + 120, longest_gap).tenths(),
    ) {
      (some(before), some(after)) => is_cooling(own, minute + 120, scale)
        or after - before > (if scale == :celsius { 200 } else { 360 })
      else => true
    }
  }

  claim if find(own, neighbor, delay, longest_gap, scale) returns shown { shown is none }
}

// Nor is one that kept pace with its neighbor, however much cooler it ran.
pub proof fn keeping_pace_never_stalls(
  own: Curve,
  neighbor: Curve,
  delay: Minute,
  longest_gap: Int,
  scale: Scale,
  cooler_by: Int,
) {
  require every minute: Minute {
    match (
      own.heat_at(minute, longest_gap).tenths(),
      neighbor.heat_at(minute - delay, longest_gap).tenths(),
    ) {
      (some(here), some(there)) => here == there - cooler_by
      else => true
    }
  }

  claim if find(own, neighbor, delay, longest_gap, scale) returns shown { shown is none }
}
