import widgets/tooltips

import ./logbook
import ./replay
import ./views/editor { Editor }
import ./views/gauges { Gauges }
import ./views/kiln { Kiln }
import ./views/transport { Transport }

view Page() {
  <main class="dark">
    <header>
      <hgroup>
        <h1>"Fire Climbs the Hill"</h1>
        <p>"A long kiln's notebook, replayed."</p>
      </hgroup>
      <FiringChooser/>
      <Editor/>
    </header>
    <Kiln/>
    <Gauges/>
    <Transport/>
    <tooltips.Tooltips/>
  </main>
}

view FiringChooser() {
  <select
    aria-label="Firing"
    value={logbook.chosen}
    on.change={
      logbook.choose(value)
      replay.reset()
    }
  >
    for i, firing in logbook.firings key i { <option value={i}>{firing.title}</option> }
  </select>
}
