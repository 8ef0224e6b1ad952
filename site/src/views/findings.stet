// Each section's delay, peak and stall, and the setting that they depend on.
import fields
import extra/data_table { column }

import ../logbook
import ../rules/clock
import ../rules/study { Study }
import ../rules/wording
import ./section_name { SectionName }

const gap_choices = [30, 60, 90, 120, 180, 240, 360]

data Finding {
  section: Int,
  delay: Text,
  evidence: Text,
  peak: Text,
  peak_time: Text,
  stall: Text,
  stall_time: Text,
}

Finding is fields.Fields

fn finding(studied: Study, section: Int) -> Finding {
  (scale, style) = (studied.firing.scale, studied.firing.style)
  delay = studied.delays.get(section - 1)
  peak = studied.curve(section).peak()
  has_set_aside = not studied.firing.sections[section].set_aside.readings.is_empty()
  no_peak = if has_set_aside { "None counted" } else { "Never read" }
  Finding {
    section,
    delay: delay.map(wording.delay_label) else "—",
    evidence: delay.map(wording.evidence) else "The fire starts here",
    peak: peak.map(reading => scale.quote(reading)) else no_peak,
    peak_time: peak.map(reading => "at {style.format(reading.minute)}") else "",
    stall: wording.stall_label(studied, section),
    stall_time: studied.stalls[section].map(stall => "from {style.format(stall.from)}") else "",
  }
}

pub view Findings() {
  live rows = List.filled_by(logbook.shown.sections.size, i => finding(logbook.studied, i))
  live columns = [
    column("section", "Section", sortable: false, cell_class: "wrap", has_data: false),
    column("delay", "Behind the one below", sortable: false),
    column("evidence", "Readable heating", sortable: false, cell_class: "wrap"),
    column("peak", "Peak", sortable: false),
    column("stall", "Stall", sortable: false),
  ]
  live table = data_table.table(@rows, row => "{row.section}", @columns)

  <section class="findings">
    <header>
      <h2>"How the heat traveled"</h2>
      <label>
        "A gap is ash if it's longer than"
        <select value={logbook.studied.longest_gap} on.change={logbook.set_longest_gap(value)}>
          for minutes in gap_choices {
            <option value={minutes}>{clock.duration(minutes)}</option>
          }
        </select>
      </label>
    </header>
    <data_table.Table table={@table} label="Sections">
      view cell(row, field) {
        match field {
          "section" => <SectionName section={row.section}/>
          "peak" => <span class="peak">"{row.peak} " <small>{row.peak_time}</small></span>
          "stall" => <span>"{row.stall} " <small>{row.stall_time}</small></span>
          else => "{@table.cell_text(row, field)}"
        }
      }
    </data_table.Table>
    <p class="muted">
      "Each delay is an estimate. A section's curve, up to its peak, is slid along the one below "
      "until they fit best, and ash is left out. "
      "A stall is where a section stopped climbing while its neighbor, at the same stage, went on. "
      "Cooling doesn't count."
    </p>
  </section>
}
