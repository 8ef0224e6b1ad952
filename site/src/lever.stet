// The lever, which slides each section back through time by the delays or the lags below it.
import ./logbook
import ./milestones
import ./rules/milestone { Milestone }
import ./rules/sliding { Pull }
import ./rules/timing { Timing }

const swing_ms = 1600.0

pub var pull: Pull = 0

// Where the lever will come to rest.
var goal: Pull = 0

// The milestone to line up by, and its timing. Both are none for the best fit.
var choice: Milestone? = none
pub live lined_up: Timing? = milestones.timings.first_where(timed => timed.degrees == @choice)

live removable = @lined_up.map(timed => timed.lag_minutes()) else logbook.studied.delay_minutes()

pub live is_idle = @removable.all(minutes => (minutes else 0) == 0)
pub live is_pulled = @goal == 100
pub live slides = sliding.slides(@removable, @pull)

pub fn line_up_by(choice: Milestone?) { @choice = choice }

// These are tasks, since it may be another tab that removes the milestone or replaces the log.
task forget_removed_milestone {
  run while @choice is not none and @lined_up is none

  @choice = none
}

task forget_choice_for_old_log {
  restart on logbook.shown

  @choice = none
}

// A hand on the lever overrules a swing.
pub fn hold_at(position: Pull) {
  swing.stop()
  @pull = position
  @goal = position
}

// Moves the lever all the way, or back if it's there or on its way there.
pub action swing() {
  restart if running

  @goal = if @is_pulled { 0 } else { 100 }
  if Window.matches_media("(prefers-reduced-motion: reduce)") { @pull = @goal }
  (from, to) = (F64(@pull), F64(@goal))
  began = await Window.next_frame()
  while @pull != @goal {
    now = await Window.next_frame()
    share = min((now - began) / swing_ms, 1.0)
    eased = share * share * (3.0 - 2.0 * share)
    @pull = (from + (to - from) * eased).round().to_int_clamped(0, 100)
  }
}
