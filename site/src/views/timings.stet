// Each section's arrival, lag and soak at each milestone.
import fields
import extra/data_table { column }

import ../logbook
import ../milestones
import ../replay
import ../rules/clock
import ../rules/study { Study }
import ../rules/timing { Timing }
import ../rules/wording
import ./milestone_editor { MilestoneEditor }
import ./section_name { SectionName }

data Row {
  section: Int,
  name: Text,
  minute: Int? = none,
  arrival: Text,
  lag: Text = "",
  why_no_lag: Text = "",
  soak: Text = "",
  is_partial: Bool = false,
}

Row is fields.Fields

fn row_for(studied: Study, timed: Timing, section: Int) -> Row {
  name = studied.firing.sections[section].name
  visit = timed.visits[section] else return Row { section, name, arrival: "Not seen" }
  lag = timed.lags.get(section - 1)
  Row {
    section,
    name,
    minute: visit.arrival,
    arrival: wording.arrival_label(studied, section, visit),
    lag: lag.map(wording.lag_label) else "—",
    why_no_lag: lag.map(wording.why_no_lag) else "",
    soak: clock.duration(visit.soak),
    is_partial: visit.is_partial,
  }
}

pub view Timings() {
  <section class="timings">
    <h2>"Arrivals and soaks"</h2>
    // The key clears what was typed, or refused, in the other scale.
    <MilestoneEditor key={logbook.shown.scale}/>
    if milestones.chosen.is_empty() {
      <p>"There are no milestones. To add one, type a temperature above and press Add."</p>
    } else {
      <div class="parts" class.four={milestones.timings.size == 4}>
        for timed in milestones.timings key timed.degrees { <Part timed={timed}/> }
      </div>
      <p class="muted">
        "A section arrives when it's first at or above the milestone. ≈ marks an estimate, and “by” "
        "an arrival that follows ash, and so is untimed. The lag is how much later it arrived than "
        "the one below. The soak is all its time at or above the milestone, cooling included. "
        "Ash can hide an earlier arrival or more soak, and one high reading makes an arrival."
      </p>
    }
  </section>
}

view Part(timed: Timing) {
  live title = logbook.shown.scale.label(timed.degrees)
  live rows = List.filled_by(timed.visits.size, i => row_for(logbook.studied, timed, i))
  live columns = [
    column("name", "Section", sortable: false),
    column("arrival", "Arrival", sortable: false),
    column("lag", "Lag", sortable: false),
    column("soak", "Soak", sortable: false),
  ]
  live table = data_table.table(@rows, row => "{row.section}", @columns)

  <div id="milestone-{timed.degrees}">
    <header>
      <h3>{@title}</h3>
      <p class="whole-climb">{wording.whole_climb_label(timed)}</p>
    </header>
    <data_table.Table table={@table} label="Arrivals and soaks at {@title}" cards={false}>
      view cell(row, field) {
        match field {
          "name" => <SectionName section={row.section}/>
          "arrival" if row.minute is some(minute) => <button
            class="link"
            aria-label="Show {row.name} reaching {@title}, {row.arrival}"
            on.click={replay.show(row.section, minute)}
          >
            {row.arrival}
          </button>
          "lag" => <span>"{row.lag} " <small>{row.why_no_lag}</small></span>
          "soak" if row.is_partial => <span><small>"at least"</small>" {row.soak}"</span>
          else => "{@table.cell_text(row, field)}"
        }
      }
    </data_table.Table>
  </div>
}
