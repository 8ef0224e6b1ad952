// A firing with all that's been worked out from it, which is what the page shows.
import ./curve { Curve, Heat }
import ./delay { Delay, is_delay }
import ./firing { Firing }
import ./heating { Heating, shared_minutes }
import ./pairing { Pairing }
import ./stall { Stall, is_cooling, is_worst }
import ./visit { Timeline }

// `delays[i]` is how far section i + 1 ran behind section i. There's a stall, or none, for each
// section. Each one's heating and timeline are kept for timing the milestones.
pub type Study {
  pub readonly firing: Firing,
  pub readonly longest_gap: Int,
  pub readonly delays: List<Delay>,
  pub readonly stalls: List<Stall?>,
  pub readonly heatings: List<Heating>,
  pub readonly timelines: List<Timeline>,
}
  // No section is ever blamed for a minute at which it was cooling, or was ash.
  claim @stalls.size == @firing.sections.size
  claim every i, section in @firing.sections {
    if @stalls[i] is some(found) {
      every minute in found.from..=found.to {
        not is_cooling(section.curve, minute, @firing.scale)
          and section.curve.is_readable(minute, @longest_gap)
      }
    }
  }

  claim @heatings.size == @firing.sections.size and @timelines.size == @firing.sections.size
  claim every i, section in @firing.sections {
    identical(@heatings[i], Heating(section.curve, @longest_gap))
      and identical(@timelines[i].curve, section.curve)
      and @timelines[i].longest_gap == @longest_gap
  }

pub fn Study.new(firing: Firing, longest_gap: Int) -> Study {
  claim identical(result.firing, firing) and result.longest_gap == longest_gap
  claim result.delays.size == firing.sections.size - 1

  // The crew is never given a delay for two neighbors that share under three readable hours.
  claim every i in 0..result.delays.size {
    lower = Heating(firing.sections[i].curve, longest_gap)
    upper = Heating(firing.sections[i + 1].curve, longest_gap)
    if result.delays[i].minutes() is some(minutes) {
      shared_minutes(lower, upper, 0) >= 180 and shared_minutes(lower, upper, minutes) >= 180
    }
  }

  // Each section is given just the delay that the rule has for it and the one below.
  claim every i, given in result.delays {
    lower = Heating(firing.sections[i].curve, longest_gap)
    upper = Heating(firing.sections[i + 1].curve, longest_gap)
    every shift: Int { (given.minutes() == shift) == is_delay(lower, upper, shift) }
  }

  // Each is given its worst stall against the one below, or else against the one above.
  claim every i, section in firing.sections {
    (own, shown) = (section.curve, result.stalls[i])
    if result.delays.get(i - 1) is some(:found(behind, _)) {
      is_worst(
        Pairing(own, firing.sections[i - 1].curve, behind, longest_gap, firing.scale),
        own,
        shown,
      )
    } else if result.delays.get(i) is some(:found(ahead, _)) {
      is_worst(
        Pairing(own, firing.sections[i + 1].curve, -ahead, longest_gap, firing.scale),
        own,
        shown,
      )
    } else {
      shown is none
    }
  }

  heatings = firing.sections.map(section => Heating(section.curve, longest_gap))
  delays = List.filled_by(heatings.size - 1, i => delay.estimate(heatings[i], heatings[i + 1]))
  stalls = List.filled_by(heatings.size, i => {
    (neighbor, behind_by) = try yardstick(delays, i)
    (own, other) = (firing.sections[i].curve, firing.sections[neighbor].curve)
    stall.find(own, other, behind_by, longest_gap, firing.scale)
  })

  timelines = firing.sections.map(section => Timeline(section.curve, longest_gap))
  Study { firing, longest_gap, delays, stalls, heatings, timelines }
}

// The neighbor that a section is judged against, and its delay behind that one. It's the section
// below, or else the one above, and none if there's no delay to either.
fn yardstick(delays: [Delay], section: Int) -> (Int, Int)? {
  if delays.get(section - 1) is some(:found(minutes, _)) { return (section - 1, minutes) }
  (section + 1, -(try (try delays.get(section)).minutes()))
}

pub fn Study.can_judge(self, section: Int) -> Bool {
  claim result
    == (@delays.get(section - 1) is some(:found(_, _))
      or @delays.get(section) is some(:found(_, _)))

  yardstick(@delays, section) is not none
}

pub fn Study.curve(self, section: Int) -> read Curve { @firing.sections[section].curve }

pub fn Study.heat_at(self, section: Int, minute: Int) -> Heat {
  require 0 <= section < @firing.sections.size

  // The gauges and both canvases ask here, so they see the same readings and ash as the delays do.
  spec own = @firing.sections[section].curve
  claim every reading in own.readings { (result == :logged(reading)) == (reading.minute == minute) }
  claim (result is :ash) == not own.is_readable(minute, @longest_gap)

  // Nothing passes for a logged temperature at the minute of a reading that's set aside.
  claim every reading in @firing.sections[section].set_aside.readings {
    if reading.minute == minute { result is not :logged(_) }
  }

  @curve(section).heat_at(minute, @longest_gap)
}

pub fn Study.delay_minutes(self) -> List<Int?> { @delays.map(delay => delay.minutes()) }

// How long the heat took from the bottom to the top, which needs every delay on the way.
pub fn Study.whole_climb(self) -> Int? {
  claim (result is none) == (any delay in @delays { delay.minutes() is none })
  claim if result is some(total) { total == @delays.sum(delay => delay.minutes() else 0) }

  // The sentence agrees with the chart, in which the lever moves the top section just this far.
  claim if result is some(total) { total == slides(@delay_minutes(), 100)[@delays.size] }

  if @delays.any(delay => delay.minutes() is none) { return none }
  @delays.sum(delay => delay.minutes() else 0)
}

// How far the lever is pulled, in percent.
pub type Pull = Int where 0 <= it <= 100

// How many minutes earlier the lever shows each section than it really was. The delays are those
// that it removes, which may be a milestone's lags, with none for each that's unknown.
pub fn slides(delays: [Int?], pull: Pull) -> List<Int> {
  claim result.size == delays.size + 1 and result[0] == 0
  claim if pull == 0 {
    every slide in result { slide == 0 }
  }

  claim every i, delay in delays {
    match delay {
      some(minutes) => pull < 100 or result[i + 1] - result[i] == minutes

      // The lever never acts on a delay that the page declined to give.
      none => result[i + 1] == result[i]
    }
  }

  // Part of the way, it takes out that share of each known delay, less any fraction of a minute.
  claim every i, delay in delays {
    if delay is some(minutes) { result[i + 1] - result[i] == minutes * pull / 100 }
  }

  claim if pull == 100 { result[delays.size] == delays.sum(delay => delay else 0) }

  var slid: List<Int> = [0]
  for i, delay in delays { slid.push(slid[i] + (delay else 0) * pull / 100) }

  slid
}

// Pulling further never moves a pair back apart, and never slides one past its match.
pub proof fn pulling_closes_in(delays: [Int?], i: Int, less: Pull, more: Pull) {
  require 0 <= i < delays.size and less <= more

  spec at_less = slides(delays, less)[i + 1] - slides(delays, less)[i]
  spec at_more = slides(delays, more)[i + 1] - slides(delays, more)[i]
  claim if delays[i] is some(minutes) {
    0 <= at_less <= at_more <= minutes or minutes <= at_more <= at_less <= 0
  }
}
