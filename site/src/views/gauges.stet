// Each section's temperature at the minute on show.
import ../logbook
import ../replay
import ./section_name { SectionName }

pub view Gauges() {
  <ol class="gauges" aria-label="Temperatures">
    for i in 0..logbook.shown.sections.size {
      <Gauge section={i} minute={replay.minute_of(i)}/>
    }
  </ol>
}

view Gauge(section: Int, minute: Int) {
  live heat = logbook.studied.heat_at(section, minute)
  live scale = logbook.shown.scale
  live time = logbook.shown.style.format(minute)

  <li class="gauge">
    <SectionName section={section}/>
    match @heat {
      :logged(reading) => {
        <strong class="logged">{@scale.quote(reading)}</strong>
        <small>"logged {@time}"</small>
      }
      :between(tenths) => {
        <strong>"≈{(tenths + 5).floor_div(10)}{@scale.symbol}"</strong>
        <small>"estimate, {@time}"</small>
      }
      :ash => {
        <strong class="ash">"Ash"</strong>
        <small>"unread, {@time}"</small>
      }
    }
  </li>
}
