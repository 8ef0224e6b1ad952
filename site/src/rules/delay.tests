import ./helpers { curve_of, ramp }

fn delay_between(lower: [(Int, Int)], upper: [(Int, Int)], longest_gap: Int = 120) -> Delay {
  estimate(Heating(curve_of(lower), longest_gap), Heating(curve_of(upper), longest_gap))
}

type Lag = Int where -700 <= it <= 700

test "a copy of a curve is found to the minute, whether it's later or earlier" (lag: Lag) {
  expect delay_between(ramp(0, 900), ramp(lag, 900)) == :found(lag, 901)
}

test "three shared hours are enough, and a minute less is not" {
  expect delay_between(ramp(0, 600), ramp(421, 600)) == :found(421, 601)
  expect delay_between(ramp(0, 600), ramp(422, 600)) == :too_little_shared(179)
}

test "a section with no readings shares nothing" {
  expect delay_between(ramp(0, 600), []) == :too_little_shared(0)
  expect delay_between([], ramp(0, 600)) == :too_little_shared(0)
}

test "ash doesn't count as shared time" {
  expect delay_between(ramp(0, 900), [(60, 20), (480, 440), (900, 860)]) == :too_little_shared(3)
}

test "a line across a long gap would drag the delay, and ash doesn't" {
  upper = ramp(60, 300) + [(1500, 900)]
  expect delay_between(ramp(0, 1500), upper) == :found(60, 302)
  expect delay_between(ramp(0, 1500), upper, longest_gap: 2000) is :found(200.., _)
}

test "cooling, which happens everywhere at once, is left out" {
  cooling = List.filled_by(25, i => (1080 + i * 30, 900 - i * 35))
  expect delay_between(ramp(0, 900) + cooling, ramp(120, 900) + cooling) == :found(120, 901)
}

test "flat curves fit anywhere, so they have no delay" {
  flat = List.filled_by(20, i => (i * 30, 500))
  expect delay_between(flat, flat) == :no_clear_fit(571)
}

test "curves that only share a plateau fit anywhere along it, so they have no delay" {
  plateau = List.filled_by(20, i => (i * 30, 500))
  expect delay_between([(-5000, 20)] + plateau, [(-9000, 20)] + plateau) == :no_clear_fit(571)
}

test "there's no delay if the curves only meet once the shared time has run out" {
  hotter = ramp(0, 600).map(((minute, degrees)) => (minute, degrees + 500))
  expect delay_between(hotter, ramp(0, 600)) == :no_clear_fit(601)
}

test "there's no delay if the curves only meet beyond the widest slide" {
  slow = List.filled_by(100, i => (i * 60, i * 10))
  later = slow.map(((minute, degrees)) => (minute + 30 * 60, degrees))
  expect delay_between(slow, later) is :no_clear_fit(_)
}

test "a broken probe that reads the air has no delay" {
  air = List.filled_by(31, i => (i * 30, 30 + i % 3))
  expect delay_between([(-240, 31), (-120, 25)] + ramp(0, 900), air).minutes() is none
}

test "a probe that never warmed isn't matched with the cold hours of its neighbor" {
  air = [(0, 14), (100, 18), (200, 13), (300, 19), (400, 12)]
  cold_start = [(0, 15), (60, 14), (160, 17), (260, 14), (360, 18)] + ramp(480, 900)
  expect delay_between(air, cold_start) == :no_clear_fit(301)
}

test "readings that go missing never change a delay, though they may take it away" (
  missing_below: Set<u8>,
  missing_above: Set<u8>,
) {
  (lower, upper) = (thinned(ramp(0, 900), missing_below), thinned(ramp(77, 900), missing_above))
  expect delay_between(lower, upper, longest_gap: 45).minutes() is none | some(77)
}

fn thinned(points: [(Int, Int)], missing: Set<u8>) -> List<(Int, Int)> {
  points.filter(((minute, _)) => not missing.any(place => place % 34 == minute / 30))
}
