// Estimates how much later a section heated than the one below it, or declines to.
import ./heating { Fit, Heating, compare, shared_minutes }

// Two sections have to share this many readable minutes, both as logged and after sliding.
pub const least_shared = 3 * 60

// How far a curve is slid, in minutes, each way.
const widest_shift = 24 * 60

const coarse_step = 15

// A curve that rose by fewer tenths of a degree than this has only its noise to be matched by.
const least_climb = 500

type Shift = Int where -widest_shift - coarse_step <= it <= widest_shift + coarse_step

pub type Delay =
  | found(minutes: Shift, shared: Int)
  | too_little_shared(shared: Int)
  | no_clear_fit(shared: Int)

pub fn Delay.minutes(self) -> Int? {
  if self is :found(minutes, _) { minutes } else { none }
}

pub fn estimate(lower: Heating, upper: Heating) -> Delay {
  claim (result is :too_little_shared(_)) == (shared_minutes(lower, upper, 0) < 180)

  // A delay never rests on a sliver of overlap that sliding has left.
  claim if result is :found(minutes, shared) {
    shared == shared_minutes(lower, upper, minutes) and shared >= 180
  }

  as_logged = compare(lower, upper, 0)
  if as_logged.shared < least_shared { return :too_little_shared(as_logged.shared) }
  if min(lower.climb(), upper.climb()) < least_climb { return :no_clear_fit(as_logged.shared) }

  rough = best_around(lower, upper, as_logged, widest_shift / coarse_step, coarse_step)
  best = best_around(lower, upper, rough, coarse_step, 1)
  if not is_clear(lower, upper, best) { return :no_clear_fit(as_logged.shared) }
  :found(best.shift, best.shared)
}

// Tries shifts on both sides of `center`. They're tried from the inside out, so that a tie goes to
// the smaller move.
fn best_around(lower: Heating, upper: Heating, center: Fit, steps: Int, step: Int) -> Fit {
  var best = center
  for distance in 1..=steps {
    for direction in [1, -1] {
      fit = compare(lower, upper, center.shift + direction * distance * step)
      if fit.shared >= least_shared and fit.average_mismatch() < best.average_mismatch() {
        best = fit
      }
    }
  }

  best
}

// A fit is only believed if sliding on, either way, makes it worse. Flat curves fit anywhere, and
// a fit that was still improving when the shared time ran out marks the log's end and not a delay.
fn is_clear(lower: Heating, upper: Heating, best: Fit) -> Bool {
  [-coarse_step, coarse_step].all(nudge => {
    nearby = compare(lower, upper, best.shift + nudge)
    nearby.shared >= least_shared and nearby.average_mismatch() > best.average_mismatch()
  })
}
