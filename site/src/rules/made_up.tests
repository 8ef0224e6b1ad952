// Made-up firings for the tests that compare the rules with slow, plain versions.
import random

// The readings of a section that climbs, holds and sags by turns. It's read at uneven times, and
// now and then goes unread for long enough to leave ash.
pub fn uneven_section(edit rng: random.Rng, start: Int, minutes: Int) -> List<(Int, Int)> {
  var points = List<(Int, Int)>(), minute = start, degrees = 20 + rng.below(200), an_hour = 80
  while minute <= start + minutes {
    points.push((minute, degrees))
    if rng.below(3) == 0 { an_hour = [-40, 0, 5, 30, 60, 90, 140][rng.below(7)] }
    wait = if rng.below(15) == 0 { 121 + rng.below(100) } else { 5 + rng.below(70) }
    minute += wait
    degrees = (degrees + an_hour * wait / 60 + rng.below(21) - 10).clamp(0, 3500)
  }

  points
}

// What a data logger records of a slow climb, in which each stoke gives a surge that dies away.
pub fn stoked_section(edit rng: random.Rng, start: Int, minutes: Int) -> List<(Int, Int)> {
  var points = List<(Int, Int)>(), minute = 0
  while minute <= minutes {
    points.push((start + minute, 500 + minute / 2))
    points.push((start + minute + 3, 520 + minute / 2 + rng.below(30)))
    minute += 8 + rng.below(12)
  }

  points
}

// Tenths of a degree at each readable minute, worked out without any of the rules' own code.
pub fn plain_temperatures(points: [(Int, Int)], longest_gap: Int) -> Map<Int, Int> {
  var tenths = Map<Int, Int>()
  for i, (from, degrees) in points {
    tenths[from] = degrees * 10
    (to, next_degrees) = points.get(i + 1) else break
    if to - from > longest_gap { continue }
    for minute in from..to {
      tenths[minute] = degrees * 10 + (next_degrees - degrees) * 10 * (minute - from) / (to - from)
    }
  }

  tenths
}

// A section that climbs for 20 hours from `lit_at` and is then held, on a gauge that wavers.
pub fn held_degrees(edit rng: random.Rng, lit_at: Int, minute: Int) -> Int {
  (15 + minute - lit_at).clamp(15, 1200) + rng.below(21) - 10
}

// A section that's stoked up by 120 degrees and sinks back, over and over, and is read every 20
// minutes on a gauge that wavers by up to `noise`.
pub fn cycling_section(
  edit rng: random.Rng,
  period: Int,
  delay: Int,
  noise: Int,
) -> List<(Int, Int)> {
  var points = List<(Int, Int)>()
  for minute in 0..=1440 by 20 {
    from_crest = ((minute - delay).floor_mod(period) - period / 2).abs()
    points.push((minute, 1220 - 240 * from_crest / period + rng.below(noise + 1)))
  }

  points
}
