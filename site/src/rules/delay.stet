// Estimates how much later a section heated than the one below it, or declines to.
import ./heating { Fit, Heating, compare, shared_minutes, total_mismatch }

// Two sections have to share this many readable minutes, both as logged and after sliding.
pub const least_shared = 3 * 60

// How far a curve is slid, in minutes, each way.
const widest_shift = 24 * 60 + 15

// A fit has to be better than those that are this many minutes to each side of it.
const nudge = 15

// A curve that rose by fewer tenths of a degree than this has only its noise to be matched by.
const least_climb = 500

type Shift = Int where -widest_shift <= it <= widest_shift

pub type Delay =
  | found(minutes: Shift, shared: Int)
  | too_little_shared(shared: Int)
  | no_clear_fit(shared: Int)

pub fn Delay.minutes(self) -> Int? {
  if self is :found(minutes, _) { minutes } else { none }
}

pub fn estimate(lower: Heating, upper: Heating) -> Delay {
  claim (result is :too_little_shared(_)) == (shared_minutes(lower, upper, 0) < 180)

  // A delay never rests on a sliver of overlap that sliding has left.
  claim if result is :found(minutes, shared) {
    shared == shared_minutes(lower, upper, minutes) and shared >= 180
  }

  as_logged = compare(lower, upper, 0)
  if as_logged.shared < least_shared { return :too_little_shared(as_logged.shared) }
  if min(lower.climb(), upper.climb()) < least_climb { return :no_clear_fit(as_logged.shared) }

  best = best_fit(lower, upper, as_logged)
  if not is_clear(lower, upper, best) { return :no_clear_fit(as_logged.shared) }
  :found(best.shift, best.shared)
}

// Tries every shift at ever shorter strides, and gives one up as soon as it has no chance. The
// likeliest go first, so that few of the rest get as far as being compared minute by minute.
fn best_fit(lower: Heating, upper: Heating, as_logged: Fit) -> Fit {
  shifts = List.filled_by(2 * widest_shift + 1, i => i - widest_shift)
  candidates = shifts
    .map(shift => compare(lower, upper, shift, stride: 240))
    .filter(rough => rough.shared >= least_shared)
    .sorted_by(rough => rough.mismatch / rough.shared)

  var best = as_logged
  for rough in candidates {
    if beats(rough, best) { best = challenge(lower, upper, best, rough.shift) }
  }

  best
}

// The better of `best` and the fit at this shift.
fn challenge(lower: Heating, upper: Heating, best: Fit, shift: Int) -> Fit {
  for stride in [48, 12, 4] {
    if not beats(compare(lower, upper, shift, stride), best) { return best }
  }

  fit = compare(lower, upper, shift)
  if beats(fit, best) { fit } else { best }
}

// The averages are compared without dividing, so that no rounding decides between them. A tie goes
// to the smaller move, and then to the upper section being later.
fn beats(fit: Fit, other: Fit) -> Bool {
  (fit.mismatch * other.shared, fit.shift.abs(), -fit.shift)
    < (other.mismatch * fit.shared, other.shift.abs(), -other.shift)
}

// A fit is only believed if sliding on, either way, makes it worse. Flat curves fit anywhere, and
// a fit that was still improving when the shared time ran out marks the log's end and not a delay.
fn is_clear(lower: Heating, upper: Heating, best: Fit) -> Bool {
  [best.shift - nudge, best.shift + nudge].all(shift => {
    nearby = compare(lower, upper, shift)
    nearby.shared >= least_shared and nearby.mismatch * best.shared > best.mismatch * nearby.shared
  })
}
