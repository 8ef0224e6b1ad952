// Each section's temperature at the minute on show.
import ../logbook
import ../replay
import ../rules/firing { Section }

pub view Gauges() {
  <ol class="gauges" aria-label="Temperatures">
    for i, section in logbook.shown.sections key i {
      <Gauge section={section} minute={replay.minute}/>
    }
  </ol>
}

view Gauge(section: Section, minute: Int) {
  live heat = section.curve.heat_at(minute, logbook.studied.longest_gap)
  live scale = logbook.shown.scale
  live time = logbook.shown.style.format(minute)

  <li class="gauge">
    <span class="name">{section.name}</span>
    match @heat {
      :logged(reading) => {
        <strong class="logged">{@scale.quote(reading)}</strong>
        <small>"logged {@time}"</small>
      }
      :between(tenths) => {
        <strong>"≈{(tenths + 5).floor_div(10)}{@scale.symbol}"</strong>
        <small>"estimate, {@time}"</small>
      }
      :ash => {
        <strong class="ash">"Ash"</strong>
        <small>"unread, {@time}"</small>
      }
    }
  </li>
}
