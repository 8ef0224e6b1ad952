// Finds where a section stopped climbing while its neighbor, at the same stage, went on.
import ./curve { Curve }
import ./firing { Scale }

// A section is idling if it gains no more than this many degrees Celsius in this many minutes.
const idle_gain = 20.0
const window = 120

// Idling is a stall once it has cost this many degrees Celsius.
const least_loss = 80.0

// These are minutes on the stalled section's own clock.
pub data Stall { from: Int, to: Int }

// A section is cooling once no reading within 20 °C, or 36 °F, of its peak is still to come.
pub spec fn is_cooling(own: Curve, minute: Int, scale: Scale) -> Bool {
  margin = if scale == :celsius { 200 } else { 360 }
  every reading in own.readings {
    if reading.minute >= minute {
      any hotter in own.readings { hotter.tenths - reading.tenths > margin }
    }
  }
}

// The temperatures of both sections at one stage, in Celsius.
data Pair { own: F64, neighbor: F64 }

// `lag` is how much later this section heated than its neighbor. Only the costliest stall is given.
pub fn find(own: Curve, neighbor: Curve, lag: Int, longest_gap: Int, scale: Scale) -> Stall? {
  claim if result is some(found) {
    every minute in found.from..=found.to { not is_cooling(own, minute, scale) }
  }

  claim if result is some(found) {
    every minute in found.from..=found.to { own.is_readable(minute, longest_gap) }
  }

  start = (try own.readings.first()).minute
  pairs: List<Pair?> = List.filled_by((try own.readings.last()).minute - start + 1, i => Pair {
    own: scale.to_celsius(try own.heat_at(start + i, longest_gap).tenths()),
    neighbor: scale.to_celsius(try neighbor.heat_at(start + i - lag, longest_gap).tenths()),
  })

  var worst: Stall? = none, worst_loss = least_loss, readable_since = 0, idle_since = 0
  for i, pair in pairs {
    if pair is none { readable_since = i + 1 }
    if i - window < readable_since {
      idle_since = readable_since
    } else if not is_idling(gain(pairs, i - window, i)) {
      idle_since = i - window + 1
    } else if loss(gain(pairs, idle_since, i)) > worst_loss {
      worst_loss = loss(gain(pairs, idle_since, i))
      worst = Stall { from: start + idle_since, to: start + i }
    }
  }

  worst
}

fn gain(pairs: [Pair?], from: Int, to: Int) -> Pair {
  (some(before), some(after)) = (pairs[from], pairs[to]) else panic("ash is never measured")
  Pair { own: max(after.own - before.own, 0.0), neighbor: after.neighbor - before.neighbor }
}

// A hold that both sections went through was planned, so it doesn't count.
fn is_idling(gained: Pair) -> Bool {
  gained.own <= idle_gain and gained.neighbor > 2.0 * gained.own
}

fn loss(gained: Pair) -> F64 { gained.neighbor - gained.own }
