// When a section arrived at a milestone, and how long it soaked there.
import ./curve { Curve, Minute, Tenths }
import ./milestone { Milestone }

// An arrival is untimed if it follows ash, and a soak is partial if a hot minute is next to ash.
pub data Visit { arrival: Int, is_timed: Bool, soak: Int, is_partial: Bool }

pub spec fn is_hot(curve: Curve, longest_gap: Int, degrees: Milestone, minute: Int) -> Bool {
  curve.heat_at(minute, longest_gap).tenths() is some(tenths) and tenths >= 10 * degrees
}

// The whole rule. There's no visit if no minute is hot.
pub spec fn is_visit(curve: Curve, longest_gap: Int, degrees: Milestone, given: Visit?) -> Bool {
  visit = given else return every minute: Int { not is_hot(curve, longest_gap, degrees, minute) }

  is_hot(curve, longest_gap, degrees, visit.arrival)
    and (every minute: Int {
      minute >= visit.arrival or not is_hot(curve, longest_gap, degrees, minute)
    })
    and visit.is_timed == curve.is_readable(visit.arrival - 1, longest_gap)
    and visit.soak == hot_steps(curve, longest_gap, degrees, end_of(curve))
    and visit.is_partial == (any minute: Int { is_hot_by_ash(curve, longest_gap, degrees, minute) })
}

// How many of the minutes before `end` are hot, and are followed by a hot one.
spec fn hot_steps(curve: Curve, longest_gap: Int, degrees: Milestone, end: Int) -> Int {
  range_list(start_of(curve), end).count(minute => {
    is_hot(curve, longest_gap, degrees, minute) and is_hot(curve, longest_gap, degrees, minute + 1)
  })
}

spec fn is_hot_by_ash(curve: Curve, longest_gap: Int, degrees: Milestone, minute: Int) -> Bool {
  is_hot(curve, longest_gap, degrees, minute)
    and not (curve.is_readable(minute - 1, longest_gap)
      and curve.is_readable(minute + 1, longest_gap))
}

// The minute of the first reading, and the minute after the last.
spec fn start_of(curve: Curve) -> Int { curve.readings.first()?.minute else 0 }
spec fn end_of(curve: Curve) -> Int { (curve.readings.last()?.minute else -1) + 1 }

// A curve's temperature at every minute, with none for ash. It's worked out once, so that a change
// of milestones is quick.
pub type Timeline {
  pub readonly curve: Curve,
  pub readonly longest_gap: Int,
  start: Minute,
  temperatures: List<Tenths?>,
}
  claim @start == start_of(@curve) and @start + @temperatures.size == end_of(@curve)
  claim every minute: Int {
    tenths_at(@temperatures, minute - @start) == @curve.heat_at(minute, @longest_gap).tenths()
  }

spec fn tenths_at(temperatures: [Tenths?], position: Int) -> Tenths? {
  try temperatures.get(position)
}

pub fn Timeline.new(curve: Curve, longest_gap: Int) -> Timeline {
  claim identical(result.curve, curve) and result.longest_gap == longest_gap

  last = curve.readings.last()
    else return Timeline { curve, longest_gap, start: 0, temperatures: [] }
  start = curve.readings[0].minute
  temperatures =
    List.filled_by(last.minute - start + 1, i => curve.heat_at(start + i, longest_gap).tenths())

  Timeline { curve, longest_gap, start, temperatures }
}

pub fn Timeline.visit(self, degrees: Milestone) -> Visit? {
  claim is_visit(@curve, @longest_gap, degrees, result)

  var first: Int? = none, soak = 0, is_partial = false
  for i in 0..@temperatures.size {
    invariant every earlier in 0..(first else i) { not @reaches(degrees, earlier) }
    invariant if first is some(found) { 0 <= found < i and @reaches(degrees, found) }
    invariant soak == hot_steps(@curve, @longest_gap, degrees, @start + i)
    invariant is_partial
      == (any minute in @start..@start + i { is_hot_by_ash(@curve, @longest_gap, degrees, minute) })

    if not @reaches(degrees, i) { continue }
    if first is none { first = i }
    if @reaches(degrees, i + 1) { soak += 1 }
    if @at(i - 1) is none or @at(i + 1) is none { is_partial = true }
  }

  arrived = try first
  Visit { arrival: @start + arrived, is_timed: @at(arrived - 1) is not none, soak, is_partial }
}

fn Timeline.reaches(self, degrees: Milestone, position: Int) -> Bool {
  @at(position) is some(tenths) and tenths >= 10 * degrees
}

fn Timeline.at(self, position: Int) -> Tenths? { try @temperatures.get(position) }

// A hotter milestone never has an earlier arrival or a longer soak.
pub proof fn hotter_is_later_and_shorter(timeline: Timeline, cooler: Milestone, hotter: Milestone) {
  require cooler <= hotter
  claim if timeline.visit(hotter) is some(high) {
    timeline.visit(cooler) is some(low) and low.arrival <= high.arrival and low.soak >= high.soak
  }
}

// Nothing from the reading before a long gap to the one after it is a timed arrival, or adds to a
// soak, however hot those two are.
pub proof fn long_gaps_count_for_nothing(timeline: Timeline, degrees: Milestone, i: Int) {
  require 1 <= i < timeline.curve.readings.size

  spec (curve, gap) = (timeline.curve, timeline.longest_gap)
  spec (from, to) = (curve.readings[i - 1].minute, curve.readings[i].minute)
  claim if to - from > gap >= 1 and timeline.visit(degrees) is some(visit) {
    not (visit.is_timed and from < visit.arrival <= to)
      and hot_steps(curve, gap, degrees, to) == hot_steps(curve, gap, degrees, from)
  }

  if to - from > gap >= 1 { no_steps_in_gap(curve, gap, degrees, i, to) }
}

// Every step of a long gap begins or ends in ash.
proof fn no_steps_in_gap(curve: Curve, gap: Int, degrees: Milestone, i: Int, end: Int) {
  require 1 <= i < curve.readings.size
  require curve.readings[i].minute - curve.readings[i - 1].minute > gap >= 1
  require curve.readings[i - 1].minute <= end <= curve.readings[i].minute
  decreases end - curve.readings[i - 1].minute

  spec from = curve.readings[i - 1].minute
  claim hot_steps(curve, gap, degrees, end) == hot_steps(curve, gap, degrees, from)

  if end > from { no_steps_in_gap(curve, gap, degrees, i, end - 1) }
}
