import ./helpers { ramp, study_of }

test "each section is measured against the one below, and the delays add up" {
  study = study_of([ramp(0, 900), ramp(100, 900), ramp(130, 900)])
  expect study.delays.map(delay => delay.minutes()) == [100, 30]
  expect study.whole_climb() == 130
  expect study.stalls == [none, none, none]
}

test "a section that wasn't read has no delay on either side" {
  study = study_of([ramp(0, 900), [], ramp(130, 900), ramp(200, 900)])
  expect study.delays.map(delay => delay.minutes()) == [none, none, 70]
  expect study.whole_climb() is none
  expect [0, 1, 2, 3].map(i => study.can_judge(i)) == [false, false, true, true]
}

test "the lowest section is judged against the one above it" {
  stuck = ramp(0, 900).map(((minute, degrees)) => (minute, min(degrees, 680)))
  expect study_of([stuck, ramp(100, 900)]).stalls == [Stall { from: 640, to: 900 }, none]
}

test "a section with a delay on both sides is judged against the one below" {
  stuck = ramp(0, 900).map(((minute, degrees)) => (minute, min(degrees, 680)))
  stuck_later = stuck.map(((minute, degrees)) => (minute + 50, degrees))
  study = study_of([stuck, stuck_later, ramp(150, 900)])
  expect study.delays.map(delay => delay.minutes()) == [50, 100]
  expect study.stalls == [none, none, none]
}

type HoursBehind = Int where 1 <= it <= 5
type DegreesAnHour = Int where 25 <= it <= 150

test "a kiln that climbs steadily until it's sealed has no stall" (
  behind: HoursBehind,
  rise: DegreesAnHour,
  fall: DegreesAnHour,
) {
  low = List.filled_by(
    17,
    hour => (hour * 60, 800 + rise * min(hour, 10) - fall * max(hour - 10, 0)),
  )
  study = study_of([low, low.map(((minute, degrees)) => (minute, degrees - rise * behind))])
  expect study.whole_climb() == behind * 60
  expect study.stalls == [none, none]
}
