import ../lever
import ../logbook

pub view LeverPanel() {
  live is_idle = logbook.studied.delays.all(delay => (delay.minutes() else 0) == 0)

  <div class="lever">
    <div class="gate">
      <input
        type="range"
        aria-label="Delay removed"
        aria-valuetext="{lever.pull}%"
        min="0"
        max="100"
        disabled={@is_idle}
        value={lever.pull}
        on.input={lever.hold_at(value)}
      />
      <span class.lit={lever.pull == 0}>"As logged"</span>
      <span class.lit={lever.pull == 100}>"Delays removed"</span>
    </div>
    <button disabled={@is_idle} on.click={lever.swing()}>
      if @is_idle {
        "No delay to remove"
      } else if lever.is_pulled {
        "Release the lever"
      } else {
        "Pull the lever"
      }
    </button>
  </div>
}
