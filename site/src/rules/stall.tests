import random

import ./helpers { curve_of, ramp }
import ./made_up { plain_temperatures, uneven_section }

// Climbs for five hours from `start`, holds at 320 degrees for `hold` minutes, and climbs on.
fn with_hold(start: Int, hold: Int) -> List<(Int, Int)> {
  List.filled_by(31, i => (start + i * 30, 20 + min(i * 30, max(300, i * 30 - hold))))
}

fn stall_of(own: [(Int, Int)], neighbor: [(Int, Int)], scale: Scale = :celsius) -> Stall? {
  find(curve_of(own), curve_of(neighbor), 1000, 120, scale)
}

test "a hold that the neighbor didn't have is a stall, from 20 degrees short of it" {
  expect stall_of(with_hold(1000, 240), ramp(0, 900)) == Stall { from: 1280, to: 1540 }
}

test "a hold that both went through isn't a stall" {
  expect stall_of(with_hold(1000, 240), with_hold(0, 240)) is none
}

test "ash isn't a stall, even with the same reading on both sides" {
  unwatched = with_hold(1000, 240).filter(((minute, _)) => not (1300 < minute < 1540))
  expect stall_of(unwatched, ramp(0, 900)) is none
}

test "a loss of 120 degrees is a stall in Celsius, and too small in Fahrenheit" {
  expect stall_of(with_hold(1000, 120), ramp(0, 900)) is not none
  expect stall_of(with_hold(1000, 120), ramp(0, 900), scale: :fahrenheit) is none
}

// Hourly readings, which rise by the same step.
fn steady(start: Int, from: Int, step: Int, hours: Int = 8) -> List<(Int, Int)> {
  List.filled_by(hours + 1, hour => (start + hour * 60, from + hour * step))
}

test "a gain of exactly 20°C, or 36°F, in every two hours is a stall from end to end" {
  whole = Stall { from: 1000, to: 1480 }
  expect stall_of(steady(1000, 100, 10), steady(0, 100, 25)) == whole
  expect stall_of(steady(1000, 932, 18), steady(0, 932, 45), scale: :fahrenheit) == whole
}

type Degrees = Int where 0 <= it <= 2500

test "each limit of a stall is exact, at any temperature and in either scale" (
  from: Degrees,
  neighbor_from: Degrees,
  scale: Scale,
) {
  ten = if scale == :celsius { 10 } else { 18 }

  // These are on and just past the gain of 20 °C, twice that gain, and the loss of 80 °C.
  for (step, neighbor_step, hours, is_stall) in [
    (ten, 5 * ten, 8, true),
    (ten + 1, 5 * ten, 8, false),
    (ten, 2 * ten, 12, false),
    (ten, 2 * ten + 1, 12, true),
    (0, ten, 8, false),
    (0, ten + 1, 8, true),
  ] {
    own = steady(1000, from, step, hours: hours)
    neighbor = steady(0, neighbor_from, neighbor_step, hours: hours)
    expected: Stall? = if is_stall { Stall { from: 1000, to: 1000 + hours * 60 } } else { none }
    expect stall_of(own, neighbor, scale: scale) == expected
  }
}

// Climbs to 320 degrees as `with_hold` does, and then has these readings every half hour.
fn after_climb(degrees: [Int]) -> List<(Int, Int)> {
  ramp(1000, 300) + List.filled_by(degrees.size, i => (1330 + i * 30, degrees[i]))
}

test "what's left before the cooling has to last two hours" {
  cooling = [(1460, 250), (1580, 150)]
  expect stall_of(ramp(1000, 300) + [(1400, 320)] + cooling, ramp(0, 900))
    == Stall { from: 1280, to: 1400 }
  expect stall_of(ramp(1000, 300) + [(1399, 320)] + cooling, ramp(0, 900)) is none
}

test "what's left before the cooling has to cost over 80 degrees" {
  own = after_climb([320, 320, 320, 320, 250, 200])
  expect stall_of(own, ramp(0, 300) + [(420, 401), (540, 600)]) == Stall { from: 1280, to: 1420 }
  expect stall_of(own, ramp(0, 300) + [(420, 400), (540, 600)]) is none
}

test "a long cooling doesn't hide a smaller stall before it" {
  own = after_climb([320, 320, 320, 320, 400, 500, 450, 400, 350, 300, 250, 200, 150, 100])
  expect stall_of(own, ramp(0, 900)) == Stall { from: 1280, to: 1420 }
}

test "a stall ends where the cooling begins only if it would have run on" {
  own = after_climb([320, 320, 320, 320, 320, 320, 250, 200])
  pausing = ramp(0, 450) + [(480, 470)]
  expect stall_of(own, pausing + [(540, 530)]) == Stall { from: 1280, to: 1480 }
  expect stall_of(own, pausing + [(540, 300)]) == Stall { from: 1280, to: 1450 }
}

test "a sag isn't cooling if the section comes back to within 20 degrees of its peak" {
  expect stall_of(after_climb([280, 250, 250, 280, 300, 200]), ramp(0, 900))?.to == 1450
  expect stall_of(after_climb([280, 250, 250, 280, 299, 200]), ramp(0, 900)) is none
}

expect stall_of([], ramp(0, 900)) is none

test "a quick climb up to a plateau doesn't hide what the plateau cost" {
  own = after_climb([320, 320, 320, 320, 320, 500])
  expect stall_of(own, steady(0, 100, 34, hours: 12)) == Stall { from: 1300, to: 1450 }
  expect stall_of(own, steady(0, 100, 32, hours: 12)) is none
}

test "idling that runs on into the cooling doesn't hide a stall that was over by then" {
  own = after_climb([320, 320, 320, 320, 320, 320, 250, 200])
  neighbor = ramp(0, 300) + [(360, 330), (450, 410), (480, 395), (540, 600)]
  expect stall_of(own, neighbor) == Stall { from: 1280, to: 1450 }
}

test "of two stalls the costlier is given, and of equals the first" {
  (short, long) = (List.filled(4, 320), List.filled(6, 400))
  expect stall_of(after_climb(short + long + [500]), ramp(0, 900))?.to == 1600
  expect stall_of(after_climb(short + long[1..] + [500]), ramp(0, 900))?.to == 1420
}

// Every stretch that's a stall as README.md defines one, found by trying them all.
fn plain_stalls(points: [(Int, Int)], neighbor_points: [(Int, Int)], scale: Scale) -> List<Stall> {
  (own, neighbor) = (plain_temperatures(points, 120), plain_temperatures(neighbor_points, 120))
  (twenty, eighty) = if scale == :celsius { (200, 800) } else { (360, 1440) }
  (cooling_after, _) = points.last_where(
    point => points.all(other => (other.1 - point.1) * 10 <= twenty)
  ) else return []
  var stalls = List<Stall>()
  for from, _ in own {
    for to in from..=cooling_after {
      if not own.has(to) or not neighbor.has(to - 1000) { break }
      if to - from < 120 { continue }
      gained = max(own[to] - own[to - 120], 0)
      if gained > twenty or neighbor[to - 1000] - neighbor[to - 1120] <= 2 * gained { break }
      if neighbor[to - 1000] - neighbor[from - 1000] - max(own[to] - own[from], 0) > eighty {
        stalls.push(Stall { from, to })
      }
    }
  }

  stalls
}

test "a stall is given just when trying every stretch finds one, and it's one of those" (
  seed: u32,
  scale: Scale,
) {
  var rng = random.new(seed)
  own = uneven_section(edit rng, 1000, 900)
  neighbor = uneven_section(edit rng, 0, 900)
  stalls = plain_stalls(own, neighbor, scale)
  expect if stall_of(own, neighbor, scale) is some(found) {
    stalls.has(found)
  } else {
    stalls.is_empty()
  }
}
