// A section beside its neighbor at the same stage, and where it idled while the neighbor went on.
import ./curve { Curve, Minute, Tenths }
import ./firing { Scale }

part proofs/pairing

// A section is idling if it gains no more than this many degrees Celsius in this many minutes.
const idle_gain = 20
pub const window = 120

// The temperatures of both sections at one stage, in whole tenths of the log's own scale, so that
// no rounding decides a case that's exactly on a limit.
data Pair { own: Tenths, neighbor: Tenths }

// There's a pair for each minute on the section's own clock, or none if either side was ash.
pub type Pairing { pub readonly scale: Scale, start: Minute, pairs: List<Pair?> }

// `delay` is how much later this section heated than its neighbor.
pub fn Pairing.new(
  own: Curve,
  neighbor: Curve,
  delay: Int,
  longest_gap: Int,
  scale: Scale,
) -> Pairing {
  claim result.scale == scale
  claim every minute: Int {
    if result.at_any(minute) is some(pair) {
      own.heat_at(minute, longest_gap).tenths() == pair.own
        and neighbor.heat_at(minute - delay, longest_gap).tenths() == pair.neighbor
    } else {
      not (own.is_readable(minute, longest_gap)
        and neighbor.is_readable(minute - delay, longest_gap))
    }
  }

  last = own.readings.last() else return Pairing { scale, start: 0, pairs: [] }
  start = own.readings[0].minute
  pairs: List<Pair?> = List.filled_by(last.minute - start + 1, i => Pair {
    own: try own.heat_at(start + i, longest_gap).tenths(),
    neighbor: try neighbor.heat_at(start + i - delay, longest_gap).tenths(),
  })

  Pairing { scale, start, pairs }
}

spec fn Pairing.at_any(self, minute: Int) -> Pair? { try @pairs.get(minute - @start) }

// Whether the section idled for the two hours from this minute: there was no ash, it gained at most
// 20 °C or 36 °F, and its neighbor climbed, by over twice as much.
pub spec fn Pairing.idles_from(self, minute: Int) -> Bool {
  (some(before), some(after)) = (@at_any(minute), @at_any(minute + 120)) else return false
  @has_no_ash(minute, minute + 120)
    and after.own - before.own <= (if @scale == :celsius { 200 } else { 360 })
    and after.neighbor - before.neighbor > max(2 * (after.own - before.own), 0)
}

// Whether this lasted two hours or more, and the section idled in every two hours of it.
pub spec fn Pairing.idles(self, from: Int, to: Int) -> Bool {
  to - from >= 120
    and @has_no_ash(from, to)
    and (every minute in from..=to - 120 { @idles_from(minute) })
}

spec fn Pairing.has_no_ash(self, from: Int, to: Int) -> Bool {
  every minute in from..=to { @at_any(minute) is not none }
}

// How many more tenths the neighbor gained. A section that fell is taken to have gained nothing.
pub spec fn Pairing.cost(self, from: Int, to: Int) -> Int {
  (some(before), some(after)) = (@at_any(from), @at_any(to)) else return 0
  after.neighbor - before.neighbor - max(after.own - before.own, 0)
}

// A run is idling that can't be made longer at either end.
pub spec fn Pairing.is_run(self, from: Int, to: Int) -> Bool {
  @idles(from, to) and not @idles_from(from - 1) and not @idles_from(to - 119)
}

pub fn Pairing.idle_runs(self) -> List<(Int, Int)> {
  claim every (from, to) in result { @is_run(from, to) }
  claim every minute: Int {
    if @idles_from(minute) {
      any (from, to) in result { from <= minute <= to - 120 }
    }
  }

  var runs = List<(Int, Int)>(), since: Int = @start

  // The minute after the last is ash, which ends any run that's still going.
  for minute in @start..@start + @pairs.size + 1 {
    invariant since <= minute and @has_no_ash(since, minute - 1) and not @idles_from(since - 1)
    invariant every earlier in since..minute - 120 { @idles_from(earlier) }
    invariant every earlier in @start..since {
      if @idles_from(earlier) {
        any (from, to) in runs { from <= earlier <= to - 120 }
      }
    }

    is_ash = @at(minute) is none
    if is_ash or (minute - since >= window and not @is_idling(minute - window, minute)) {
      if minute - since > window { runs.push((since, minute - 1)) }
      since = if is_ash { minute + 1 } else { minute + 1 - window }
    }
  }

  runs
}

// Whether idling that began at `from` had cost the most at `to`, and not as much before.
pub spec fn Pairing.is_costliest_end(self, from: Int, to: Int) -> Bool {
  @idles(from, to)
    and (every other: Int {
      if @idles(from, other) {
        @cost(from, other) < @cost(from, to)
          or (@cost(from, other) == @cost(from, to) and to <= other)
      }
    })
}

// A whole stretch runs from where the idling began to where it had cost the most, or to `until` if
// that's sooner.
pub spec fn Pairing.is_whole(self, from: Int, to: Int, until: Int) -> Bool {
  @idles(from, to)
    and not @idles_from(from - 1)
    and (any uncut: Int { @is_costliest_end(from, uncut) and to == min(uncut, until) })
}

pub fn Pairing.costliest_end(self, from: Int, run_end: Int) -> Int {
  proved require @is_run(from, run_end)
  claim @is_costliest_end(from, result)

  var costliest = from + window
  for to in from + window..run_end + 1 {
    invariant from + 120 <= costliest <= min(to, run_end)

    if @loss(from, to) > @loss(from, costliest) { costliest = to }
  }

  costliest
}

// The costliest stretch of two hours or more within some idling. Two more hours of idling always
// add to the cost, so it begins in the first two hours and ends in the last two.
pub fn Pairing.costliest_part(self, first: Int, last: Int) -> (Int, Int) {
  proved require @idles(first, last)
  claim first <= result.0 and result.0 + 120 <= result.1 <= last
  claim every from in first..=last {
    every to in from + 120..=last { @cost(from, to) <= @cost(result.0, result.1) }
  }

  var part = (first, first + window)
  for from in first..first + window {
    invariant first <= part.0 and part.0 + 120 <= part.1 <= last

    spec cost_so_far = @cost(part.0, part.1)
    for to in max(from + window, last - window + 1)..last + 1 {
      invariant cost_so_far <= @cost(part.0, part.1)

      // No end that has been tried from this start costs more than the part that's kept.
      invariant @costs_at_most(from, last - 119, to, @cost(part.0, part.1))

      if @loss(from, to) > @loss(part.0, part.1) { part = (from, to) }
    }
  }

  proof no_part_costs_more(self, first, last, @cost(part.0, part.1))
  part
}

pub fn Pairing.loss(self, from: Int, to: Int) -> Int {
  claim result == @cost(from, to)

  (own, neighbor) = @gains(from, to)
  neighbor - own
}

// A hold that both sections went through was planned, so it doesn't count.
fn Pairing.is_idling(self, from: Int, to: Int) -> Bool {
  (own, neighbor) = @gains(from, to)
  own <= @scale.tenths_in(idle_gain) and neighbor > 2 * own
}

fn Pairing.gains(self, from: Int, to: Int) -> (Int, Int) {
  (some(before), some(after)) = (@at(from), @at(to)) else panic("ash is never measured")
  (max(after.own - before.own, 0), after.neighbor - before.neighbor)
}

fn Pairing.at(self, minute: Int) -> Pair? { try @pairs.get(minute - @start) }
