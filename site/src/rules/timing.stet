// Every section's visit to one milestone, and how far each lagged behind the one below.
import ./delay { least_shared }
import ./firing { Firing }
import ./heating { Heating, compare, shared_minutes }
import ./milestone { Milestone }
import ./sliding { is_whole_climb, slides }
import ./study { Study }
import ./visit { Visit, is_visit }

// A lag, or the first reason that there's none.
pub type Lag =
  | found(minutes: Int)
  | not_seen
  | untimed
  | not_seen_below
  | untimed_below
  | too_little_as_logged(shared: Int)
  | too_little_slid(shared: Int)

pub fn Lag.minutes(self) -> Int? {
  if self is :found(minutes) { minutes } else { none }
}

// The whole rule, given the heating and the visit of each of two neighbors.
spec fn is_lag(lower: Heating, upper: Heating, below: Visit?, own: Visit?, minutes: Int) -> Bool {
  (some(from), some(to)) = (below, own) else return false
  from.is_timed
    and to.is_timed
    and minutes == to.arrival - from.arrival
    and shared_minutes(lower, upper, 0) >= 180
    and shared_minutes(lower, upper, minutes) >= 180
}

fn lag_between(lower: Heating, upper: Heating, below: Visit?, own: Visit?) -> Lag {
  claim every minutes: Int {
    (result.minutes() == minutes) == is_lag(lower, upper, below, own, minutes)
  }

  to = own else return :not_seen
  if not to.is_timed { return :untimed }
  from = below else return :not_seen_below
  if not from.is_timed { return :untimed_below }

  minutes_behind = to.arrival - from.arrival
  (as_logged, slid) = (count_shared(lower, upper, 0), count_shared(lower, upper, minutes_behind))
  if as_logged < least_shared { return :too_little_as_logged(as_logged) }
  if slid < least_shared { return :too_little_slid(slid) }
  :found(minutes_behind)
}

// The count is exact at any stride, and a long one is quick.
fn count_shared(lower: Heating, upper: Heating, shift: Int) -> Int {
  compare(lower, upper, shift, stride: 1440).shared
}

// There's a visit, or none, for each section. `lags[i]` is section i + 1's, behind section i.
pub type Timing {
  pub readonly degrees: Milestone,
  pub readonly visits: List<Visit?>,
  pub readonly lags: List<Lag>,
}
  claim @visits.size == @lags.size + 1
  claim every i, lag in @lags {
    if lag.minutes() is some(minutes) {
      @visits[i] is some(below)
        and @visits[i + 1] is some(own)
        and minutes == own.arrival - below.arrival
    }
  }

pub fn Timing.new(studied: Study, degrees: Milestone) -> Timing {
  spec sections = studied.firing.sections
  spec gap = studied.longest_gap
  claim result.degrees == degrees
  claim result.visits.size == sections.size and result.lags.size == sections.size - 1
  claim every i, section in sections { is_visit(section.curve, gap, degrees, result.visits[i]) }

  // Each section is given just the lag that the rule has for it and the one below.
  claim every i, given in result.lags {
    (lower, upper) = (Heating(sections[i].curve, gap), Heating(sections[i + 1].curve, gap))
    every minutes: Int {
      (given.minutes() == minutes)
        == is_lag(lower, upper, result.visits[i], result.visits[i + 1], minutes)
    }
  }

  // No lag is ever measured from or to an arrival that may really have come during ash.
  claim every i, given in result.lags {
    if given.minutes() is not none {
      every section in i..=i + 1 {
        result.visits[section] is some(visit)
          and sections[section].curve.is_readable(visit.arrival - 1, gap)
          and sections[section].curve.is_readable(visit.arrival, gap)
      }
    }
  }

  visits = studied.timelines.map(timeline => timeline.visit(degrees))
  lags = List.filled_by(visits.size - 1, i => {
    lag_between(studied.heatings[i], studied.heatings[i + 1], visits[i], visits[i + 1])
  })

  Timing { degrees, visits, lags }
}

pub fn Timing.lag_minutes(self) -> List<Int?> { @lags.map(lag => lag.minutes()) }

pub fn Timing.whole_climb(self) -> Int? {
  claim is_whole_climb(@lags.map(lag => lag.minutes()), result)

  sliding.whole_climb(@lag_minutes())
}

// A full pull brings the arrivals of two neighbors that have a lag to the same minute.
pub proof fn a_full_pull_lines_up(timed: Timing, i: Int) {
  require 0 <= i < timed.lags.size and timed.lags[i].minutes() is not none
  claim if slides(timed.lag_minutes(), 100) returns slid {
    timed.visits[i] is some(below)
      and timed.visits[i + 1] is some(own)
      and own.arrival - slid[i + 1] == below.arrival - slid[i]
  }
}

// Two firings with the same counted readings have the same figures, whatever each has set aside.
pub proof fn only_counted_readings_count(a: Firing, b: Firing, gap: Int, degrees: Milestone) {
  require a.scale == b.scale and a.sections.size == b.sections.size
  require every i, section in a.sections { identical(section.curve, b.sections[i].curve) }
  claim if Study(a, gap) returns one and Study(b, gap) returns other {
    every i in 0..a.sections.size {
      one.curve(i).peak() == other.curve(i).peak()
        and one.delays.get(i) == other.delays.get(i)
        and one.stalls[i] == other.stalls[i]
    }
  }

  claim if Timing(Study(a, gap), degrees) returns one
      and Timing(Study(b, gap), degrees) returns other {
    one.visits == other.visits and one.lags == other.lags
  }
}
