// The controls that play the firing and move through it.
import icons { Icon }

import ../logbook
import ../replay { Speed }

pub view Transport() {
  live time = logbook.shown.style.format(replay.minute)

  <div class="transport" role="group" aria-label="Replay">
    <button class="primary play" on.click={replay.toggle_playing()}>
      if replay.is_playing {
        <Icon name={icons.pause}/>
        "Pause"
      } else {
        <Icon name={icons.play}/>
        "Play"
      }
    </button>
    <Step label="Previous reading" target={replay.previous_reading}>
      <Icon name={icons.chevron_left}/>
    </Step>
    <Step label="Next reading" target={replay.next_reading}>
      <Icon name={icons.chevron_right}/>
    </Step>
    <input
      type="range"
      aria-label="Time"
      aria-valuetext={@time}
      min={replay.span.0 - logbook.shown.start}
      max={replay.span.1 - logbook.shown.start}
      value={replay.minute - logbook.shown.start}
      on.input={replay.seek(logbook.shown.start + value)}
    />
    <span role="timer">{@time}</span>
    <select aria-label="Speed" value={replay.speed} on.change={replay.set_speed(value)}>
      for speed in Speed.all { <option value={speed.name}>{speed.label}</option> }
    </select>
  </div>
}

view Step(label: Str, target: Int?, children: view()) {
  <button
    class="ghost icon"
    aria-label={label}
    data-tip={label}
    disabled={target is none}
    on.click={if target is some(minute) { replay.seek(minute) }}
  >
    children()
  </button>
}
