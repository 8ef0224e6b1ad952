import widgets/tooltips

import ./logbook
import ./views/gauges { Gauges }
import ./views/kiln { Kiln }
import ./views/transport { Transport }

view Page() {
  <main class="dark">
    <header>
      <hgroup>
        <h1>"Fire Climbs the Hill"</h1>
        <p>{logbook.firing.title}</p>
      </hgroup>
    </header>
    <Kiln/>
    <Gauges/>
    <Transport/>
    <tooltips.Tooltips/>
  </main>
}
