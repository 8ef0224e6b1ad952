// Where the replay has got to.
import ./logbook

// At the usual speed, any firing takes this long to replay.
const replay_seconds = 45.0

pub table Speed | label: Str | factor: F64 {
  slow          | "Slow"     | 0.25
  usual         | "Normal"   | 1.0
  fast          | "Fast"     | 3.0
}

// This is none until someone plays or seeks. It keeps the fractions of a minute between frames.
var playhead: F64? = none
pub var is_playing = false
pub var speed = Speed.usual

pub live minute = if @playhead is some(exact) {
  exact.floor().to_int_clamped(logbook.firing.start, logbook.firing.end)
} else {
  @opening_minute
}

// A cold kiln is a dull first sight, so the page opens on the firebox at its hottest.
live opening_minute: Int = logbook.studied.curve(0).peak()?.minute else logbook.firing.start

pub live next_reading = logbook.firing.next_reading(@minute)
pub live previous_reading = logbook.firing.previous_reading(@minute)

pub fn seek(target: Int) {
  @is_playing = false
  @playhead = F64(target.clamp(logbook.firing.start, logbook.firing.end))
}

pub fn toggle_playing() {
  if @is_playing {
    @is_playing = false
  } else {
    if @playhead is none or @minute == logbook.firing.end { seek(logbook.firing.start) }
    @is_playing = true
  }
}

pub fn set_speed(chosen: Speed) { @speed = chosen }

task play {
  run while @is_playing

  var last_frame = await Window.next_frame()
  while @minute < logbook.firing.end {
    now = await Window.next_frame()

    // A hidden tab gets no frames, so a long wait counts as a short one.
    seconds = min(now - last_frame, 250.0) / 1000.0
    last_frame = now
    pace = F64(logbook.firing.end - logbook.firing.start) / replay_seconds * @speed.factor
    @playhead = @playhead.map(exact => exact + pace * seconds)
  }

  @is_playing = false
}
