import ./helpers { firebox_hours, hourly, ramp, study_of, top_hours }

fn lag_of(lower: List<(Int, Int)>, upper: List<(Int, Int)>, degrees: Milestone) -> Lag {
  Timing(study_of([lower, upper]), degrees).lags[0]
}

test "a lag is the arrival less the one below, and may be zero, negative or over a day" {
  (firebox, top) = (hourly(firebox_hours), hourly(top_hours))
  expect [600, 1000, 1200].map(degrees => lag_of(firebox, top, degrees).minutes()) == [60, 240, 240]
  expect lag_of(top, firebox, 600) == :found(-60)
  expect lag_of(top, top, 600) == :found(0)
  expect lag_of(ramp(0, 3000), ramp(2000, 900), 600) == :found(2000)
}

test "a lag needs two timed arrivals" {
  (firebox, top) = (hourly(firebox_hours), hourly(top_hours, unread: [8, 9]))
  expect lag_of(firebox, top, 1000) == :untimed and lag_of(top, firebox, 1000) == :untimed_below
  expect lag_of(firebox, [], 1000) == :not_seen and lag_of([], firebox, 1000) == :not_seen_below
  expect lag_of(firebox, top, 600) == :found(60)
}

test "a lag needs three shared hours after sliding, but no clear fit" {
  (firebox, top) = ([500, 700, 900, 1100, 1300], [300, 500, 700, 900, 1100])
  expect lag_of(hourly(firebox[..4]), hourly(top[..4]), 600) == :too_little_slid(121)
  studied = study_of([hourly(firebox), hourly(top)])
  expect Timing(studied, 600).lags == [:found(60)] and studied.delays[0].minutes() is none
}

test "180 shared minutes are enough, as logged and after sliding, and 179 aren't" {
  expect lag_of(ramp(0, 900), ramp(721, 900), 600) == :found(721)
  expect lag_of(ramp(0, 900), ramp(722, 900), 600) == :too_little_as_logged(179)
  expect lag_of(ramp(0, 180), [(0, 19), (90, 109), (180, 199)], 100) == :found(1)
  expect lag_of(ramp(0, 180), [(0, 18), (90, 108), (180, 198)], 100) == :too_little_slid(179)
}

test "cooling isn't shared time" {
  cooling = [800, 790, 780, 770, 760, 750]
  expect lag_of(hourly([500] + cooling), hourly([400] + cooling), 600) == :too_little_as_logged(61)
}

test "the whole climb needs every lag" {
  studied = study_of([ramp(0, 900), ramp(100, 900), ramp(70, 600)])
  expect Timing(studied, 600).whole_climb() == 70
  expect Timing(studied, 700).whole_climb() is none
}
