// Finds where a section stopped climbing while its neighbor, at the same stage, went on.
import ./curve { Curve, Reading }
import ./firing { Scale }

// A section is idling if it gains no more than this many degrees Celsius in this many minutes.
const idle_gain = 20
const window = 120

// Idling is a stall once it has cost this many degrees Celsius.
const least_loss = 80

// A reading within this many degrees Celsius of a section's peak shows that it isn't cooling yet.
const near_peak = 20

// These are minutes on the stalled section's own clock.
pub data Stall { from: Int, to: Int }

// A section is cooling once no reading within 20 °C, or 36 °F, of its peak is still to come.
pub spec fn is_cooling(own: Curve, minute: Int, scale: Scale) -> Bool {
  margin = if scale == :celsius { 200 } else { 360 }
  every reading in own.readings {
    if reading.minute >= minute {
      any hotter in own.readings { hotter.tenths - reading.tenths > margin }
    }
  }
}

fn last_before_cooling(own: Curve, scale: Scale) -> Reading? {
  claim (result is none) == own.readings.is_empty()
  claim if result is some(last) {
    every minute: Int { is_cooling(own, minute, scale) == (minute > last.minute) }
  }

  peak = try own.peak()
  own.readings.last_where(reading => peak.tenths - reading.tenths <= scale.tenths_in(near_peak))
}

// The temperatures of both sections at one stage, in whole tenths of the log's own scale, so that
// no rounding decides a case that's exactly on a limit.
data Pair { own: Int, neighbor: Int }

// `lag` is how much later this section heated than its neighbor. Only the costliest stall is given.
pub fn find(own: Curve, neighbor: Curve, lag: Int, longest_gap: Int, scale: Scale) -> Stall? {
  claim if result is some(found) {
    every minute in found.from..=found.to { not is_cooling(own, minute, scale) }
  }

  claim if result is some(found) {
    every minute in found.from..=found.to { own.is_readable(minute, longest_gap) }
  }

  start = (try own.readings.first()).minute
  pairs: List<Pair?> = List.filled_by((try own.readings.last()).minute - start + 1, i => Pair {
    own: try own.heat_at(start + i, longest_gap).tenths(),
    neighbor: try neighbor.heat_at(start + i - lag, longest_gap).tenths(),
  })

  cooling_after = (try last_before_cooling(own, scale)).minute - start
  var worst: Stall? = none, worst_loss = scale.tenths_in(least_loss)
  for (from, uncut_to) in idle_stretches(pairs, scale) {
    invariant if worst is some(found) { has_no_ash(pairs, found.from - start, found.to - start) }

    to = min(uncut_to, cooling_after)
    if to - from >= window and loss(gain(pairs, from, to)) > worst_loss {
      worst_loss = loss(gain(pairs, from, to))
      worst = Stall { from: start + from, to: start + to }
    }
  }

  prove if worst is some(found) {
    every minute in found.from..=found.to { pairs[minute - start] is not none }
  }

  worst
}

// Where in `pairs` each run of idling began, and where it had cost the most.
fn idle_stretches(pairs: [Pair?], scale: Scale) -> List<(Int, Int)> {
  claim every (from, to) in result { has_no_ash(pairs, from, to) }

  var stretches = List<(Int, Int)>(), readable_since = 0, idle_since = 0
  for i, pair in pairs {
    invariant readable_since <= idle_since and has_no_ash(pairs, readable_since, i - 1)

    if pair is none { readable_since = i + 1 }
    if i - window < readable_since {
      idle_since = readable_since
    } else if not is_idling(gain(pairs, i - window, i), scale) {
      idle_since = i - window + 1
    } else if stretches.last() is some((from, to)) and from == idle_since {
      if loss(gain(pairs, from, i)) > loss(gain(pairs, from, to)) {
        stretches[stretches.size - 1] = (from, i)
      }
    } else {
      stretches.push((idle_since, i))
    }
  }

  stretches
}

spec fn has_no_ash(pairs: [Pair?], from: Int, to: Int) -> Bool {
  0 <= from and to < pairs.size and (every i in from..=to { pairs[i] is not none })
}

fn gain(pairs: [Pair?], from: Int, to: Int) -> Pair {
  (some(before), some(after)) = (pairs[from], pairs[to]) else panic("ash is never measured")
  Pair { own: max(after.own - before.own, 0), neighbor: after.neighbor - before.neighbor }
}

// A hold that both sections went through was planned, so it doesn't count.
fn is_idling(gained: Pair, scale: Scale) -> Bool {
  gained.own <= scale.tenths_in(idle_gain) and gained.neighbor > 2 * gained.own
}

fn loss(gained: Pair) -> Int { gained.neighbor - gained.own }
