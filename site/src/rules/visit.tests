import random

import ./helpers { curve_of, firebox_hours, hourly, top_hours }
import ./made_up { plain_temperatures, uneven_section }

// The arrival and the soak, in minutes.
fn visited(points: [(Int, Int)], degrees: Milestone, longest_gap: Int = 120) -> Text {
  visit = Timeline(curve_of(points), longest_gap).visit(degrees) else return "not seen"
  arrival = if visit.is_timed { "{visit.arrival}" } else { "by {visit.arrival}" }
  if visit.is_partial { "{arrival}, at least {visit.soak}" } else { "{arrival}, {visit.soak}" }
}

test "a section arrives at its first hot minute, and soaks on as it cools" {
  expect [600, 1000, 1200].map(degrees => visited(hourly(firebox_hours), degrees))
    == ["150, at least 690", "270, 460", "360, 270"]
  expect [600, 1000, 1200].map(degrees => visited(hourly(top_hours), degrees))
    == ["210, at least 630", "510, 280", "600, 90"]
}

test "exactly the milestone is hot, and a degree under isn't" {
  expect [700, 701, 1260, 1261].map(degrees => visited(hourly(firebox_hours), degrees))
    == ["180, at least 660", "181, at least 659", "420, 180", "not seen"]
  expect [700, 701, 1260, 1261].map(degrees => visited(hourly(top_hours), degrees))
    == ["240, at least 600", "421, at least 419", "660, 0", "not seen"]
}

test "the time before the first reading and after the last is ash" {
  expect visited(hourly(each(firebox_hours, top_hours)), 100) == "by 0, at least 840"
  expect visited([(5, 700)], 600) == "by 5, at least 0"
  expect visited([], 1) == "not seen"
}

test "a long gap times no arrival and adds no soak, until it's no longer ash" {
  top = hourly(top_hours, unread: [8, 9])
  expect visited(top, 1000) == "by 600, at least 190"
  expect visited(top, 600) == "210, at least 450"
  expect visited(top, 1000, longest_gap: 180) == "528, 262"
  expect visited(hourly(firebox_hours, unread: [8, 9]), 1200) == "360, at least 90"
}

test "a return after a dip adds to the soak" {
  var dipping = copy firebox_hours
  dipping[8] = 1140
  expect visited(hourly(dipping), 1200) == "360, 210"
}

fn plain_visit(points: [(Int, Int)], longest_gap: Int, degrees: Int) -> Visit? {
  tenths = plain_temperatures(points, longest_gap)
  hot = tenths.keys().filter(minute => tenths.get(minute) is some(found) and found >= degrees * 10)
  arrival = try hot.min()
  Visit {
    arrival,
    is_timed: tenths.has(arrival - 1),
    soak: hot.count(minute => hot.has(minute + 1)),
    is_partial: hot.any(minute => not tenths.has(minute - 1) or not tenths.has(minute + 1)),
  }
}

test "visits match a list of the hot minutes, on curves with dips and ash" (seed: u32) {
  var rng = random.new(seed)
  start = rng.below(600) - 300
  points = uneven_section(edit rng, start, 600)
  longest_gap = [30, 60, 120, 360][rng.below(4)]

  // A milestone at a reading, or a degree from one, is the likeliest to be put on the wrong side.
  degrees = max(points[rng.below(points.size)].1 + rng.below(3) - 1, 1)
  expect Timeline(curve_of(points), longest_gap).visit(degrees)
    == plain_visit(points, longest_gap, degrees)
}
