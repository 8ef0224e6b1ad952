// A firing with all that's been worked out from it, which is what the page shows.
import ./curve { Curve, Heat }
import ./delay { Delay, is_delay }
import ./firing { Firing }
import ./heating { Heating, shared_minutes }
import ./pairing { Pairing }
import ./sliding { is_whole_climb }
import ./stall { Stall, is_cooling, is_worst }
import ./visit { Timeline }

// `delays[i]` is how far section i + 1 ran behind section i. There's a stall, or none, for each
// section. Each one's heating and timeline are kept for timing the milestones.
pub type Study {
  pub readonly firing: Firing,
  pub readonly longest_gap: Int,
  pub readonly delays: List<Delay>,
  pub readonly stalls: List<Stall?>,
  pub readonly heatings: List<Heating>,
  pub readonly timelines: List<Timeline>,
}
  // No section is ever blamed for a minute at which it was cooling, or was ash.
  claim @stalls.size == @firing.sections.size
  claim every i, section in @firing.sections {
    if @stalls[i] is some(found) {
      every minute in found.from..=found.to {
        not is_cooling(section.curve, minute, @firing.scale)
          and section.curve.is_readable(minute, @longest_gap)
      }
    }
  }

  claim @heatings.size == @firing.sections.size and @timelines.size == @firing.sections.size
  claim every i, section in @firing.sections {
    identical(@heatings[i], Heating(section.curve, @longest_gap))
      and identical(@timelines[i].curve, section.curve)
      and @timelines[i].longest_gap == @longest_gap
  }

pub fn Study.new(firing: Firing, longest_gap: Int) -> Study {
  claim identical(result.firing, firing) and result.longest_gap == longest_gap
  claim result.delays.size == firing.sections.size - 1

  // The crew is never given a delay for two neighbors that share under three readable hours.
  claim every i in 0..result.delays.size {
    lower = Heating(firing.sections[i].curve, longest_gap)
    upper = Heating(firing.sections[i + 1].curve, longest_gap)
    if result.delays[i].minutes() is some(minutes) {
      shared_minutes(lower, upper, 0) >= 180 and shared_minutes(lower, upper, minutes) >= 180
    }
  }

  // Each section is given just the delay that the rule has for it and the one below.
  claim every i, given in result.delays {
    lower = Heating(firing.sections[i].curve, longest_gap)
    upper = Heating(firing.sections[i + 1].curve, longest_gap)
    every shift: Int { (given.minutes() == shift) == is_delay(lower, upper, shift) }
  }

  // Each is given its worst stall against the one below, or else against the one above.
  claim every i, section in firing.sections {
    (own, shown) = (section.curve, result.stalls[i])
    if result.delays.get(i - 1) is some(:found(behind, _)) {
      is_worst(
        Pairing(own, firing.sections[i - 1].curve, behind, longest_gap, firing.scale),
        own,
        shown,
      )
    } else if result.delays.get(i) is some(:found(ahead, _)) {
      is_worst(
        Pairing(own, firing.sections[i + 1].curve, -ahead, longest_gap, firing.scale),
        own,
        shown,
      )
    } else {
      shown is none
    }
  }

  heatings = firing.sections.map(section => Heating(section.curve, longest_gap))
  delays = List.filled_by(heatings.size - 1, i => delay.estimate(heatings[i], heatings[i + 1]))
  stalls = List.filled_by(heatings.size, i => {
    (neighbor, behind_by) = try yardstick(delays, i)
    (own, other) = (firing.sections[i].curve, firing.sections[neighbor].curve)
    stall.find(own, other, behind_by, longest_gap, firing.scale)
  })

  timelines = firing.sections.map(section => Timeline(section.curve, longest_gap))
  Study { firing, longest_gap, delays, stalls, heatings, timelines }
}

// The neighbor that a section is judged against, and its delay behind that one. It's the section
// below, or else the one above, and none if there's no delay to either.
fn yardstick(delays: [Delay], section: Int) -> (Int, Int)? {
  if delays.get(section - 1) is some(:found(minutes, _)) { return (section - 1, minutes) }
  (section + 1, -(try (try delays.get(section)).minutes()))
}

pub fn Study.can_judge(self, section: Int) -> Bool {
  claim result
    == (@delays.get(section - 1) is some(:found(_, _))
      or @delays.get(section) is some(:found(_, _)))

  yardstick(@delays, section) is not none
}

pub fn Study.curve(self, section: Int) -> read Curve { @firing.sections[section].curve }

pub fn Study.heat_at(self, section: Int, minute: Int) -> Heat {
  require 0 <= section < @firing.sections.size

  // The gauges and both canvases ask here, so they see the same readings and ash as the delays do.
  spec own = @firing.sections[section].curve
  claim every reading in own.readings { (result == :logged(reading)) == (reading.minute == minute) }
  claim (result is :ash) == not own.is_readable(minute, @longest_gap)

  // Nothing passes for a logged temperature at the minute of a reading that's set aside.
  claim every reading in @firing.sections[section].set_aside.readings {
    if reading.minute == minute { result is not :logged(_) }
  }

  @curve(section).heat_at(minute, @longest_gap)
}

pub fn Study.delay_minutes(self) -> List<Int?> { @delays.map(delay => delay.minutes()) }

pub fn Study.whole_climb(self) -> Int? {
  claim is_whole_climb(@delays.map(delay => delay.minutes()), result)

  sliding.whole_climb(@delay_minutes())
}
