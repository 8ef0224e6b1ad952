import widgets/tooltips

import ./keeping
import ./logbook
import ./replay
import ./views/chart { Chart }
import ./views/editor { Editor }
import ./views/findings { Findings }
import ./views/gauges { Gauges }
import ./views/kiln { Kiln }
import ./views/lever_panel { LeverPanel }
import ./views/readings { Readings }
import ./views/timings { Timings }
import ./views/transport { Transport }
import ./views/verdict { Verdict }

view Page() {
  <main class="dark">
    <header>
      <hgroup>
        <h1>"Fire Climbs the Hill"</h1>
        <p>"A long kiln's notebook, replayed."</p>
      </hgroup>
      <FiringChooser/>
      <Editor/>
    </header>
    if logbook.is_own_log_refused {
      <p class="unread-log" role="alert">
        "This is a sample. Your log is still saved, but some of its lines can't be read. "
        "To see which, choose Edit your log, and then Light the kiln."
      </p>
    }
    <Kiln/>
    <Gauges/>
    <Transport/>
    <Verdict/>
    <div class="bench">
      <Chart/>
      <LeverPanel/>
    </div>
    <div class="records">
      <Findings/>
      // The key clears a search that was meant for another firing.
      <Readings key={(logbook.chosen, keeping.own_log.text)}/>
      <Timings/>
    </div>
    <tooltips.Tooltips/>
  </main>
}

view FiringChooser() {
  <select
    aria-label="Firing"
    value={logbook.chosen}
    on.change={
      logbook.choose(value)
      replay.reset()
    }
  >
    for i, firing in logbook.firings key i { <option value={i}>{firing.title}</option> }
  </select>
}
