// Every reading in the log, as it was written.
import fields
import extra/data_table { column }

import ../logbook
import ../replay
import ../rules/firing { Firing }
import ./section_name { SectionName }

data Entry {
  minute: Int,
  time: Text,
  section: Int,
  name: Text,
  tenths: Int,
  written: Text,
  remark: Text,
}

Entry is fields.Fields

fn entries(shown: Firing) -> List<Entry> {
  var all = List<Entry>()
  for i, section in shown.sections {
    section.for_each_reading(reading => {
      all.push(Entry {
        minute: reading.minute,
        time: shown.style.format(reading.minute),
        section: i,
        name: section.name,
        tenths: reading.tenths,
        written: shown.scale.quote(reading),
        remark: if reading.is_set_aside { "set aside" } else { "" },
      })
    })
  }

  all
}

pub view Readings() {
  live rows = entries(logbook.shown)
  live columns = [
    column("minute", "Logged at", searchable: false, also_shows: ["time"]),
    column("name", "Section", width: 132),
    column("tenths", "Reading", width: 100, searchable: false, also_shows: ["written", "remark"]),
  ]
  live table = data_table.table(
    @rows,
    row => "{row.section} {row.minute}",
    @columns,
    default_sort: "minute",
    is_paged: false,
  )

  <section class="readings">
    <header>
      <h2>"Every reading"</h2>
      <data_table.Search table={@table}/>
    </header>
    <data_table.Table table={@table} label="Logged readings" cards={false} style.max-height="24rem">
      view cell(row, field) {
        match field {
          "minute" => <button
            class="link"
            aria-label="Show {row.name} at {row.time}"
            on.click={replay.show(row.section, row.minute)}
          >
            {row.time}
          </button>
          "name" => <SectionName section={row.section}/>
          _ if row.remark.is_empty() => "{row.written}"
          else => <span>"{row.written} " <small>{row.remark}</small></span>
        }
      }
    </data_table.Table>
  </section>
}
