// The lever, which slides each section back through time by the delays below it.
import ./logbook
import ./rules/study { Pull }

const swing_ms = 1600.0

pub var pull: Pull = 0

// Where the lever will come to rest.
var goal: Pull = 0

pub live is_pulled = @goal == 100
pub live slides = study.slides(logbook.studied.delays, @pull)

// A hand on the lever overrules a swing.
pub fn hold_at(position: Pull) {
  swing.stop()
  @pull = position
  @goal = position
}

// Moves the lever all the way, or back if it's there or on its way there.
pub action swing() {
  restart if running

  @goal = if @is_pulled { 0 } else { 100 }
  if Window.matches_media("(prefers-reduced-motion: reduce)") { @pull = @goal }
  (from, to) = (F64(@pull), F64(@goal))
  began = await Window.next_frame()
  while @pull != @goal {
    now = await Window.next_frame()
    share = min((now - began) / swing_ms, 1.0)
    eased = share * share * (3.0 - 2.0 * share)
    @pull = (from + (to - from) * eased).round().to_int_clamped(0, 100)
  }
}
