import ../lever
import ../logbook
import ../milestones
import ../rules/milestone { Milestone }

// This option's value, which no milestone can have.
const best_fit = 0

pub view LeverPanel() {
  live noun = if lever.lined_up is none { "Delay" } else { "Lag" }

  <div class="lever">
    <LineUpBy/>
    <div class="gate">
      <input
        type="range"
        aria-label="Delay removed"
        aria-valuetext="{lever.pull}%"
        min="0"
        max="100"
        disabled={lever.is_idle}
        value={lever.pull}
        on.input={lever.hold_at(value)}
      />
      <span class.lit={lever.pull == 0}>"As logged"</span>
      <span class.lit={lever.pull == 100}>"{@noun}s removed"</span>
    </div>
    <button disabled={lever.is_idle} on.click={lever.swing()}>
      if lever.is_idle {
        "No {@noun.lower_ascii()} to remove"
      } else if lever.is_pulled {
        "Release the lever"
      } else {
        "Pull the lever"
      }
    </button>
  </div>
}

view LineUpBy() {
  live chosen: Int = if lever.lined_up is some(timed) { timed.degrees } else { best_fit }

  <label>
    "Line up by"
    <select value={@chosen} on.change={lever.line_up_by(Milestone.of(value))}>
      <option value={best_fit}>"Best fit"</option>
      for degrees in milestones.chosen {
        <option value={degrees}>{logbook.shown.scale.label(degrees)}</option>
      }
    </select>
  </label>
}
