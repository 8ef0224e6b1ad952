import random

import ./helpers { curve_of, ramp }
import ./made_up {
  cycling_section, held_degrees, plain_temperatures, stoked_section, uneven_section,
}

fn delay_between(lower: [(Int, Int)], upper: [(Int, Int)], longest_gap: Int = 120) -> Delay {
  estimate(Heating(curve_of(lower), longest_gap), Heating(curve_of(upper), longest_gap))
}

type Behind = Int where -700 <= it <= 700

test "a copy of a curve is found to the minute, whether it's later or earlier" (behind: Behind) {
  expect delay_between(ramp(0, 900), ramp(behind, 900)) == :found(behind, 901)
}

test "three shared hours are enough, and a minute less is not" {
  expect delay_between(ramp(0, 600), ramp(421, 600)) == :found(421, 601)
  expect delay_between(ramp(0, 600), ramp(422, 600)) == :too_little_shared(179)
}

test "a section with no readings shares nothing" {
  expect delay_between(ramp(0, 600), []) == :too_little_shared(0)
  expect delay_between([], ramp(0, 600)) == :too_little_shared(0)
}

test "ash doesn't count as shared time" {
  expect delay_between(ramp(0, 900), [(60, 20), (480, 440), (900, 860)]) == :too_little_shared(3)
}

test "a line across a long gap would drag the delay, and ash doesn't" {
  upper = ramp(60, 300) + [(1500, 900)]
  expect delay_between(ramp(0, 1500), upper) == :found(60, 302)
  expect delay_between(ramp(0, 1500), upper, longest_gap: 2000) is :found(200.., _)
}

test "cooling, which happens everywhere at once, is left out" {
  cooling = List.filled_by(25, i => (1080 + i * 30, 900 - i * 35))
  expect delay_between(ramp(0, 900) + cooling, ramp(120, 900) + cooling) == :found(120, 901)
}

test "flat curves fit anywhere, so they have no delay" {
  flat = List.filled_by(20, i => (i * 30, 500))
  expect delay_between(flat, flat) == :no_clear_fit(571)
}

test "curves that only share a plateau fit anywhere along it, so they have no delay" {
  plateau = List.filled_by(20, i => (i * 30, 500))
  expect delay_between([(-5000, 20)] + plateau, [(-9000, 20)] + plateau) == :no_clear_fit(571)
}

test "nor do they if the plateau wobbles, and the climb to it was lost in the ash" {
  lower = [(0, 20), (900, 1204), (960, 1195), (1020, 1208), (1140, 1197), (1260, 1210)]
  upper = [(0, 20), (900, 1196), (960, 1207), (1020, 1201), (1140, 1203), (1260, 1209)]
  expect delay_between(lower, upper) == :no_clear_fit(362)
}

test "there's no delay if the curves only meet once the shared time has run out" {
  hotter = ramp(0, 600).map(((minute, degrees)) => (minute, degrees + 500))
  expect delay_between(hotter, ramp(0, 600)) == :no_clear_fit(601)
}

test "there's no delay if the curves only meet beyond the widest slide" {
  slow = List.filled_by(100, i => (i * 60, i * 10))
  later = slow.map(((minute, degrees)) => (minute + 30 * 60, degrees))
  expect delay_between(slow, later) is :no_clear_fit(_)
}

test "a broken probe that reads the air has no delay" {
  air = List.filled_by(31, i => (i * 30, 30 + i % 3))
  expect delay_between([(-240, 31), (-120, 25)] + ramp(0, 900), air).minutes() is none
}

test "a probe that never warmed isn't matched with the cold hours of its neighbor" {
  air = [(0, 14), (100, 18), (200, 13), (300, 19), (400, 12)]
  cold_start = [(0, 15), (60, 14), (160, 17), (260, 14), (360, 18)] + ramp(480, 900)
  expect delay_between(air, cold_start) == :no_clear_fit(301)
}

test "readings that go missing never change a delay, though they may take it away" (
  missing_below: Set<u8>,
  missing_above: Set<u8>,
) {
  (lower, upper) = (thinned(ramp(0, 900), missing_below), thinned(ramp(77, 900), missing_above))
  expect delay_between(lower, upper, longest_gap: 45).minutes() is none | some(77)
}

test "there's no delay if the true slide shares too little, though those around it share enough" {
  lower = thinned(ramp(0, 900), Set.of([u8(0), 4, 5, 9, 21, 25, 27]))
  upper = thinned(ramp(77, 900), Set.of([u8(4), 9, 13, 15, 17, 25, 32]))
  expect delay_between(lower, upper, longest_gap: 45) is :no_clear_fit(_)
}

test "nor is there if it's just beyond the widest slide" {
  expect delay_between(ramp(0, 1800), ramp(each(-1456, 1456, 1462), 1800)) is :no_clear_fit(_)
}

fn thinned(points: [(Int, Int)], missing: Set<u8>) -> List<(Int, Int)> {
  points.filter(((minute, _)) => not missing.any(place => place % 34 == minute / 30))
}

test "the best slide is found even if the quarter hours on both sides of it fit worse than another" {
  lower = [
    (0, 100), (60, 250), (80, 200), (160, 400), (190, 550), (210, 700), (250, 650), (340, 750),
  ]
  upper = [(0, 100), (30, 250), (70, 350), (190, 450), (280, 550), (400, 750), (450, 800)]
  expect delay_between(lower, upper) == :found(67, 341)
}

test "a copy is found as far as the widest slide, either way" {
  behind = each(-1455, 1455)
  expect delay_between(ramp(0, 1800), ramp(behind, 1800)) == :found(behind, 1801)
}

test "a rise of 50 degrees is enough for a delay, and one of 49 is not" {
  (enough, short) = ([(0, 100), (120, 120), (240, 150)], [(0, 100), (120, 120), (240, 149)])
  expect delay_between(enough, enough) == :found(0, 241)
  expect delay_between(enough, short) == :no_clear_fit(241)
  expect delay_between(short, enough) == :no_clear_fit(241)
}

// Hourly readings that are `low` and `high` by turns.
fn waves(start: Int, count: Int, low: Int, high: Int) -> List<(Int, Int)> {
  List.filled_by(count, hour => (start + hour * 60, if hour % 2 == 0 { low } else { high }))
}

test "of slides that fit equally well, with no ridge between, the smallest is taken, and then the later" {
  (behind, expected) = each((30, 30), (90, -30), (60, 60))
  expect delay_between(waves(-1800, 72, 500, 560), waves(behind, 12, 440, 620)).minutes()
    == expected
}

test "slides that fit perfectly, with worse ones between, are rivals" {
  later = waves(each(30, 90, 60), 12, 500, 560)
  expect delay_between(waves(0, 12, 500, 560), later) is :no_clear_fit(_)
}

// Waves of 470 to 590 are on average 15 degrees from the lower ones in step, and 45 out of step.
test "a slide that leaves three times the best's difference isn't a ridge, and a little more is" {
  lower = waves(-1800, 72, 500, 560)
  expect delay_between(lower, waves(0, 12, 470, 590)) == :found(0, 661)
  expect delay_between(lower, waves(0, 12, 471, 589)) == :no_clear_fit(661)
}

// The rule as README.md gives it, by trying every slide in full.
fn plain_delay(lower: [(Int, Int)], upper: [(Int, Int)], longest_gap: Int) -> Delay {
  (below, above) = (plain_heating(lower, longest_gap), plain_heating(upper, longest_gap))
  as_logged = differences(below, above, 0).size
  if as_logged < 180 { return :too_little_shared(as_logged) }

  var averages = Map<Int, F64>()
  for shift in -1470..=1470 {
    apart = differences(below, above, shift)
    if apart.size >= 180 { averages[shift] = F64(apart.sum()) / F64(apart.size) }
  }

  var best = 0
  for distance in 1..=1455 {
    for shift in [distance, -distance] {
      if averages.has(shift) and averages[shift] < averages[best] { best = shift }
    }
  }

  for next in [best - 1, best + 1] {
    apart = differences(below, above, next)
    if F64(apart.sum()) / F64(apart.size) < averages[best] { return :no_clear_fit(as_logged) }
  }

  for nearby in [best - 15, best + 15] {
    if not averages.has(nearby) or averages[nearby] <= averages[best] {
      return :no_clear_fit(as_logged)
    }
  }

  if not matches_a_climb(below, above, best) { return :no_clear_fit(as_logged) }

  counted = averages.keys().filter(shift => shift.abs() <= 1455)
  much_worse = counted.filter(shift => averages[shift] > 3.0 * averages[best])
  for other in counted {
    if averages[other] <= 2.0 * averages[best]
        and much_worse.any(between => best < between < other or other < between < best)
        and matches_a_climb(below, above, other) {
      return :no_clear_fit(as_logged)
    }
  }

  :found(best, differences(below, above, best).size)
}

fn matches_a_climb(below: Map<Int, Int>, above: Map<Int, Int>, shift: Int) -> Bool {
  compared = below.keys().filter(minute => {
    above.has(minute + shift) and (above[minute + shift] - below[minute]).abs() <= 2000
  })

  if compared.is_empty() { return false }
  for side in [
    compared.map(minute => below[minute]),
    compared.map(minute => above[minute + shift]),
  ] {
    tenths = side.sorted()
    if tenths[tenths.size - 1] - tenths[0] < 500 { return false }
  }

  true
}

fn plain_heating(points: [(Int, Int)], longest_gap: Int) -> Map<Int, Int> {
  peak = points.find_last_where(point => points.all(other => other.1 <= point.1)) else return Map()
  plain_temperatures(points[..peak + 1], longest_gap)
}

fn differences(below: Map<Int, Int>, above: Map<Int, Int>, shift: Int) -> List<Int> {
  var apart = List<Int>()
  for minute, tenths in below {
    apart.push((tenths - (above.get(minute + shift) else continue)).abs())
  }

  apart
}

fn expect_plain_delay(seed: Int, longest_gap: Int) {
  var rng = random.new(seed)
  lower = uneven_section(edit rng, 0, 900)
  upper = uneven_section(edit rng, 0, 900)
  expect delay_between(lower, upper, longest_gap) == plain_delay(lower, upper, longest_gap)
}

test "the search agrees with trying every slide, on unlike curves" (seed: u32, is_strict: Bool) {
  expect_plain_delay(seed, if is_strict { 60 } else { 120 })
}

test "the search agrees with trying every slide, where quarter hours alone would mislead it" {
  expect_plain_delay(each(205, 564, 651, 1154, 1169, 1367, 1864), 120)
}

test "the search agrees with trying every slide, on curves that keep crossing" (
  seed: u32,
  behind: u8,
) {
  var rng = random.new(seed)
  lower = stoked_section(edit rng, 0, 500)
  upper = stoked_section(edit rng, behind, 500)
  expect delay_between(lower, upper) == plain_delay(lower, upper, 120)
}

test "a long hold that's logged only by day gets the true delay or none, and mostly gets it" {
  set_time_limit(2m)
  hours_a_day = each(8, 12)
  var given = 0
  for seed in 0..200 {
    var rng = random.new(seed), lower = List<(Int, Int)>(), upper = List<(Int, Int)>(), minute = 0
    (behind, since_waking) = (60 + rng.below(240), rng.below(1440))
    while minute < 5500 {
      if (minute + since_waking) % 1440 < hours_a_day * 60 {
        lower.push((minute, held_degrees(edit rng, 0, minute)))
        upper.push((minute, held_degrees(edit rng, behind, minute)))
      }

      minute += 25 + rng.below(35)
    }

    found = delay_between(lower, upper).minutes() else continue
    expect behind - 30 <= found <= behind + 30
    given += 1
  }

  expect given >= 150
}

test "stoking cycles of any length get the true delay or none" (seed: u32) {
  var rng = random.new(seed)
  (period, behind) = (120 + 40 * rng.below(7), 20 * rng.below(20))
  lower = cycling_section(edit rng, period, 0, 0)
  upper = cycling_section(edit rng, period, behind, 0)
  found = delay_between(lower, upper).minutes()
  expect found is none or found == behind
}

test "the search agrees with trying every slide, on cycles that noise nearly drowns" (seed: u32) {
  var rng = random.new(seed)
  (period, behind, noise) = (120 + rng.below(600), rng.below(400), 40 + rng.below(60))
  lower = cycling_section(edit rng, period, 0, noise)
  upper = cycling_section(edit rng, period, behind, noise)
  expect delay_between(lower, upper) == plain_delay(lower, upper, 120)
}

// Four hours with one sharp dip in them, which makes any slide but the true one fit worse.
fn dip(start: Int, degrees: Int, depth: Int = 50) -> List<(Int, Int)> {
  [0, 100, 110, 120, 240].map(minute => {
    (start + minute, if minute == 110 { degrees - depth } else { degrees })
  })
}

test "a slide that leaves twice the best's difference is a rival, and a little more is not" {
  side = each(-900, 900)
  for (hotter, expected) in [(4, Delay.no_clear_fit(241)), (5, Delay.found(0, 241))] {
    upper = dip(0, 502) + dip(side, 500 + hotter) + [(5000, 900)]
    expect delay_between(dip(0, 500), upper) == expected
  }
}

test "a slide that matches 50 degrees is a rival, and one that matches 49 is not" {
  expect delay_between(dip(0, 500), dip(0, 502) + dip(900, 502)) == :no_clear_fit(241)
  expect delay_between(dip(0, 500), dip(0, 502) + dip(900, 502, depth: 49)) == :found(0, 241)
  expect delay_between(dip(0, 502) + dip(900, 502, depth: 49), dip(0, 500)) == :found(0, 241)
}

test "a slide isn't a rival if it's out of range, or shares under three hours" {
  once = dip(0, 500)
  expect delay_between(once, once + dip(1455, 500)) == :no_clear_fit(241)
  expect delay_between(once, once + dip(1456, 500)) == :found(0, 241)

  cut_short = once + dip(900, 500)[..4]
  expect delay_between(once, cut_short + [(1079, 500)]) == :no_clear_fit(241)
  expect delay_between(once, cut_short + [(1078, 500)]) == :found(0, 241)
}
