// Each section's temperature at the minute on show, and the crew's latest note.
import ../logbook
import ../replay
import ../rules/firing { Firing }
import ./section_name { SectionName }

// More gauges than this need the page's whole width.
const most_under_chambers = 6

// How many characters the log's longest reading is quoted in.
fn longest_quote(shown: Firing) -> Int {
  var longest = 0
  for section in shown.sections {
    section.for_each_reading(reading => {
      longest = max(longest, shown.scale.quote(reading).char_count())
    })
  }

  longest
}

pub view Gauges() {
  live count = logbook.shown.sections.size
  live longest = longest_quote(logbook.shown)

  <div class="readout" class.under-chambers={@count <= most_under_chambers}>
    <ol class="gauges" aria-label="Temperatures" style.--longest="{@longest}ch">
      for i in 0..@count { <Gauge section={i} minute={replay.minute_of(i)}/> }
    </ol>
    if not logbook.shown.notes.is_empty() {
      <p class="note">
        if logbook.shown.latest_note(replay.minute) is some(note) {
          <small>"From the notebook, {logbook.shown.style.format(note.minute)}"</small>
          <q>{note.text}</q>
        }
      </p>
    }
  </div>
}

// A reading that's set aside is no part of the heat, but it's what the gauge shows at its minute.
view Gauge(section: Int, minute: Int) {
  live heat = logbook.studied.heat_at(section, minute)
  live set_aside = logbook.shown.sections[section].set_aside.reading_at(minute)
  live scale = logbook.shown.scale

  <li class="gauge">
    <SectionName section={section}/>
    if @set_aside is some(reading) {
      <strong class="set-aside">{@scale.quote(reading)}</strong>
      <Source kind="set aside," minute={minute}/>
    } else {
      match @heat {
        :logged(reading) => {
          <strong class="logged">{@scale.quote(reading)}</strong>
          <Source kind="logged" minute={minute}/>
        }
        :between(tenths) => {
          <strong>"≈{(tenths + 5).floor_div(10)}{@scale.symbol}"</strong>
          <Source kind="estimate," minute={minute}/>
        }
        :ash => {
          <strong class="ash">"Ash"</strong>
          <Source kind="unread," minute={minute}/>
        }
      }
    }
  </li>
}

// What kind of figure a gauge shows, and for which minute.
view Source(kind: Str, minute: Int) {
  <small>
    <span class="kind">{kind}</span>" "<span>{logbook.shown.style.format(minute)}</span>
  </small>
}
