// Estimates how much later a section heated than the one below it, or declines to.
import ./heating { Fit, Heating, compare, compare_next, shared_minutes, total_mismatch }

part proofs/delay

// Two sections have to share this many readable minutes, both as logged and after sliding.
pub const least_shared = 3 * 60

// How far a curve is slid, in minutes, each way.
const widest_shift = 24 * 60 + 15

// A fit has to be better than those that are this many minutes to each side of it.
const nudge = 15

// If a slide matches fewer tenths of a curve's rise than this, it has only matched noise.
const least_climb = 500

// A rival leaves at most the first of these times the best's average difference, and a ridge
// between the two leaves over the second.
const rival_times = 2
const ridge_times = 3

type Shift = Int where -widest_shift <= it <= widest_shift

pub type Delay =
  | found(minutes: Shift, shared: Int)
  | too_little_shared(shared: Int)
  | no_clear_fit(shared: Int)

pub fn Delay.minutes(self) -> Int? {
  if self is :found(minutes, _) { minutes } else { none }
}

// The whole rule. It has its own numbers, so that a slip in a constant above doesn't change it.
// Among other things, a delay is never just where the search had to stop, with the fit still
// improving, nor one of two separate slides that the log can't tell apart.
pub spec fn is_delay(lower: Heating, upper: Heating, shift: Int) -> Bool {
  shared_minutes(lower, upper, 0) >= 180
    and lower.climb_beside(upper, shift) >= 500
    and upper.climb_beside(lower, -shift) >= 500
    and is_best(lower, upper, shift)
    and not fits_better(lower, upper, shift - 1, shift)
    and not fits_better(lower, upper, shift + 1, shift)
    and is_clearly_better(lower, upper, shift, shift - 15)
    and is_clearly_better(lower, upper, shift, shift + 15)
    and (every other in -1455..=1455 { not is_rival(lower, upper, shift, other) })
}

spec fn is_best(lower: Heating, upper: Heating, shift: Int) -> Bool {
  is_allowed(lower, upper, shift)
    and (every other in -1455..=1455 {
      if is_allowed(lower, upper, other) { not is_preferred(lower, upper, other, shift) }
    })
}

spec fn is_allowed(lower: Heating, upper: Heating, shift: Int) -> Bool {
  -1455 <= shift <= 1455 and shared_minutes(lower, upper, shift) >= 180
}

spec fn is_preferred(lower: Heating, upper: Heating, shift: Int, other: Int) -> Bool {
  wins_a_tie = shift.abs() < other.abs() or (shift > 0 and shift == -other)
  fits_better(lower, upper, shift, other)
    or (wins_a_tie and not fits_better(lower, upper, other, shift))
}

spec fn is_clearly_better(lower: Heating, upper: Heating, shift: Int, other: Int) -> Bool {
  shared_minutes(lower, upper, other) >= 180 and fits_better(lower, upper, shift, other)
}

// Whether `shift` leaves a smaller average difference than `other` does.
spec fn fits_better(lower: Heating, upper: Heating, shift: Int, other: Int) -> Bool {
  total_mismatch(lower, upper, shift) * shared_minutes(lower, upper, other)
    < total_mismatch(lower, upper, other) * shared_minutes(lower, upper, shift)
}

// Whether `other` fits nearly as well as `best`, with a ridge of much worse fit between them.
spec fn is_rival(lower: Heating, upper: Heating, best: Int, other: Int) -> Bool {
  is_near_tie(lower, upper, best, other) and has_ridge(lower, upper, best, other)
}

spec fn is_near_tie(lower: Heating, upper: Heating, best: Int, other: Int) -> Bool {
  is_allowed(lower, upper, other)
    and not is_times_worse(lower, upper, best, other, 2)
    and lower.climb_beside(upper, other) >= 500
    and upper.climb_beside(lower, -other) >= 500
}

spec fn has_ridge(lower: Heating, upper: Heating, best: Int, other: Int) -> Bool {
  any between in min(best, other) + 1..max(best, other) { is_ridge(lower, upper, best, between) }
}

spec fn is_ridge(lower: Heating, upper: Heating, best: Int, other: Int) -> Bool {
  is_allowed(lower, upper, other) and is_times_worse(lower, upper, best, other, 3)
}

// Whether `other` leaves over so many times the average difference that `best` does.
spec fn is_times_worse(lower: Heating, upper: Heating, best: Int, other: Int, times: Int) -> Bool {
  total_mismatch(lower, upper, other) * shared_minutes(lower, upper, best)
    > times * total_mismatch(lower, upper, best) * shared_minutes(lower, upper, other)
}

pub fn estimate(lower: Heating, upper: Heating) -> Delay {
  // A delay is given whenever the rule has one, and it's that one.
  claim if result.minutes() is some(minutes) { is_delay(lower, upper, minutes) }
  claim every shift: Int {
    if is_delay(lower, upper, shift) { result.minutes() == shift }
  }

  claim if result is :too_little_shared(shared) | :no_clear_fit(shared) {
    shared == shared_minutes(lower, upper, 0)
  }

  claim (result is :too_little_shared(_)) == (shared_minutes(lower, upper, 0) < 180)

  // A delay never rests on a sliver of overlap that sliding has left.
  claim if result is :found(minutes, shared) {
    shared == shared_minutes(lower, upper, minutes) and shared >= 180
  }

  as_logged = compare(lower, upper, 0)
  if as_logged.shared < least_shared { return :too_little_shared(as_logged.shared) }

  best = best_fit(lower, upper, as_logged)
  if is_flat(lower, upper, best.shift)
      or is_cut_short(lower, upper, best)
      or not is_clear(lower, upper, best)
      or has_rival(lower, upper, best) {
    return :no_clear_fit(as_logged.shared)
  }

  :found(best.shift, best.shared)
}

// Tries every shift at ever shorter strides, and gives one up as soon as it has no chance. The
// likeliest go first, so that few of the rest get as far as being compared minute by minute.
fn best_fit(lower: Heating, upper: Heating, as_logged: Fit) -> Fit {
  proved require is_measured(lower, upper, as_logged)
  claim is_measured(lower, upper, result) and is_best(lower, upper, result.shift)

  fits =
    List.filled_by(2 * widest_shift + 1, i => compare(lower, upper, i - widest_shift, stride: 240))
  candidates = fits
    .filter(rough => rough.shared >= least_shared)
    .sorted_by(rough => rough.mismatch / rough.shared)

  prove every rough in candidates { is_floor(lower, upper, rough) }

  // Filtering and sorting have lost no shift that the rule allows.
  prove every shift in -1455..=1455 {
    if is_allowed(lower, upper, shift) {
      any rough in candidates { rough.shift == shift }
    }
  } by {
    prove fits[shift + 1455].shift == shift
  }

  var best = as_logged
  for i, rough in candidates {
    invariant every tried in candidates[..i] {
      not is_preferred(lower, upper, tried.shift, best.shift)
    }

    best = better_of(lower, upper, best, rough)
  }

  best
}

fn better_of(lower: Heating, upper: Heating, best: Fit, rough: Fit) -> Fit {
  proved require is_measured(lower, upper, best) and is_floor(lower, upper, rough)
  claim is_measured(lower, upper, result)
  claim not is_preferred(lower, upper, best.shift, result.shift)
  claim not is_preferred(lower, upper, rough.shift, result.shift)

  if not beats(rough, best) { return best }
  for stride in [48, 12, 4] {
    if not beats(compare(lower, upper, rough.shift, stride), best) { return best }
  }

  fit = compare(lower, upper, rough.shift)
  if beats(fit, best) { fit } else { best }
}

// The averages are compared without dividing, so that no rounding decides between them. A tie goes
// to the smaller move, and then to the upper section being later.
fn beats(fit: Fit, other: Fit) -> Bool {
  (fit.mismatch * other.shared, fit.shift.abs(), -fit.shift)
    < (other.mismatch * fit.shared, other.shift.abs(), -other.shift)
}

// A fit that was still improving when the shared time ran out marks the log's end and not a delay.
fn is_cut_short(lower: Heating, upper: Heating, best: Fit) -> Bool {
  proved require is_measured(lower, upper, best)
  claim result
    == (fits_better(lower, upper, best.shift - 1, best.shift)
      or fits_better(lower, upper, best.shift + 1, best.shift))

  [best.shift - 1, best.shift + 1].any(shift => {
    next = compare(lower, upper, shift)
    next.mismatch * best.shared < best.mismatch * next.shared
  })
}

// A fit is only believed if sliding on, either way, makes it worse, since flat curves fit anywhere.
fn is_clear(lower: Heating, upper: Heating, best: Fit) -> Bool {
  proved require is_measured(lower, upper, best)
  claim result
    == (is_clearly_better(lower, upper, best.shift, best.shift - 15)
      and is_clearly_better(lower, upper, best.shift, best.shift + 15))

  [best.shift - nudge, best.shift + nudge].all(shift => {
    nearby = compare(lower, upper, shift)
    nearby.shared >= least_shared and nearby.mismatch * best.shared > best.mismatch * nearby.shared
  })
}

fn is_flat(lower: Heating, upper: Heating, shift: Int) -> Bool {
  lower.climb_beside(upper, shift) < least_climb or upper.climb_beside(lower, -shift) < least_climb
}

// Stoking cycles fit a whole cycle away too. Near ties within the best slide's own dip don't count.
fn has_rival(lower: Heating, upper: Heating, best: Fit) -> Bool {
  proved require is_measured(lower, upper, best)
  claim result == (any other in -1455..=1455 { is_rival(lower, upper, best.shift, other) })

  dip_start = nearest_ridge(lower, upper, best, -1) else -widest_shift
  dip_end = nearest_ridge(lower, upper, best, 1) else widest_shift
  for shift in -widest_shift..=widest_shift {
    if dip_start <= shift <= dip_end { continue }
    if nearly_ties(lower, upper, best, shift) { return true }
  }

  false
}

// A dip may be thousands of shifts wide, so one is measured only if its ceiling could be a ridge.
fn nearest_ridge(lower: Heating, upper: Heating, best: Fit, step: Int) -> Int? {
  proved require is_measured(lower, upper, best) and step is -1 | 1
  claim if result is some(ridge) {
    (ridge - best.shift) * step > 0 and is_ridge(lower, upper, best.shift, ridge)
  }

  claim not has_ridge(lower, upper, best.shift, result else (1456 * step))

  var fit = best
  while (fit.shift + step).abs() <= widest_shift {
    // The mismatch may be overstated but never understated, so no ridge is passed over.
    invariant fit.mismatch >= total_mismatch(lower, upper, fit.shift)
    invariant not has_ridge(lower, upper, best.shift, fit.shift + step)

    fit = compare_next(lower, upper, fit, step)
    if fit.shared < least_shared or not leaves_over(fit, ridge_times, best) { continue }
    fit = compare(lower, upper, fit.shift)
    if leaves_over(fit, ridge_times, best) { return fit.shift }
  }

  none
}

fn nearly_ties(lower: Heating, upper: Heating, best: Fit, shift: Shift) -> Bool {
  proved require is_measured(lower, upper, best)
  claim result == is_near_tie(lower, upper, best.shift, shift)

  for stride in [240, 48, 12, 4, 1] {
    fit = compare(lower, upper, shift, stride)
    if fit.shared < least_shared or leaves_over(fit, rival_times, best) { return false }
  }

  not is_flat(lower, upper, shift)
}

fn leaves_over(fit: Fit, times: Int, best: Fit) -> Bool {
  fit.mismatch * best.shared > times * best.mismatch * fit.shared
}
