// A reading that's set aside counts for no more than a blank does.
import random

import ./curve { Reading }
import ./delay { Delay }
import ./doubts { WildReading }
import ./made_up { uneven_section }
import ./notebook
import ./stall { Stall }
import ./study { Study }
import ./timing { Timing }

data Figures {
  delays: List<Delay>,
  peaks: List<Reading?>,
  stalls: List<Stall?>,
  timings: List<Timing>,
  wild: List<WildReading>,
}

fn figures(log: Str, longest_gap: Int) -> Figures {
  studied = Study(notebook.read(log, :celsius), longest_gap)
  Figures {
    delays: studied.delays,
    peaks: studied.firing.sections.map(section => section.curve.peak()),
    stalls: studied.stalls,
    timings: [250, 400, 600].map(degrees => Timing(studied, degrees)),
    wild: doubts.wild_readings(studied.firing, longest_gap),
  }
}

test "whatever values are set aside, the figures are those of the log without them" {
  set_time_limit(2m)
  var rng = random.new(each(0..40))
  longest_gap = [60, 120, 360][rng.below(3)]
  points = uneven_section(edit rng, 0, 900)

  // The second section repeats the first, so that most of these logs have a delay and lags.
  var log = "Minutes,A,B", changed = copy log, without = copy log
  for (commas, behind) in [(",", 0), (",,", rng.below(120))] {
    for (minute, degrees) in points {
      start = "\n{minute + behind}{commas}"
      is_set_aside = rng.below(5) == 0
      log.add(if is_set_aside { "{start}{degrees}?" } else { "{start}{degrees}" })
      changed.add(
        if is_set_aside { "{start}{rng.below(3601) - 100} ?" } else { "{start}{degrees}" }
      )
      without.add(if is_set_aside { start } else { "{start}{degrees}" })
    }
  }

  expected = figures(without, longest_gap)
  expect figures(log, longest_gap) == expected and figures(changed, longest_gap) == expected
}
