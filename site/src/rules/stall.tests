import ./helpers { curve_of, ramp }

// Climbs for five hours from `start`, holds at 320 degrees for `hold` minutes, and climbs on.
fn with_hold(start: Int, hold: Int) -> List<(Int, Int)> {
  List.filled_by(31, i => (start + i * 30, 20 + min(i * 30, max(300, i * 30 - hold))))
}

fn stall_of(own: [(Int, Int)], neighbor: [(Int, Int)], scale: Scale = :celsius) -> Stall? {
  find(curve_of(own), curve_of(neighbor), 1000, 120, scale)
}

test "a hold that the neighbor didn't have is a stall, from 20 degrees short of it" {
  expect stall_of(with_hold(1000, 240), ramp(0, 900)) == Stall { from: 1280, to: 1540 }
}

test "a hold that both went through isn't a stall" {
  expect stall_of(with_hold(1000, 240), with_hold(0, 240)) is none
}

test "ash isn't a stall, even with the same reading on both sides" {
  unwatched = with_hold(1000, 240).filter(((minute, _)) => not (1300 < minute < 1540))
  expect stall_of(unwatched, ramp(0, 900)) is none
}

test "a loss of 120 degrees is a stall in Celsius, and too small in Fahrenheit" {
  expect stall_of(with_hold(1000, 120), ramp(0, 900)) is not none
  expect stall_of(with_hold(1000, 120), ramp(0, 900), scale: :fahrenheit) is none
}

expect stall_of([], ramp(0, 900)) is none
