// Where the replay has got to.
import ./lever
import ./logbook

// At the usual speed, any firing takes this long to replay.
const replay_seconds = 45.0

pub table Speed | label: Str | factor: F64 {
  slow          | "Slow"     | 0.25
  usual         | "Normal"   | 1.0
  fast          | "Fast"     | 3.0
}

// The minutes since the log began, with their fractions. It's none until someone plays or seeks.
var playhead: F64? = none
pub var is_playing = false
pub var speed = Speed.usual

pub live span = logbook.shown.span(lever.slides)

// This is the time at the lowest section, which the lever never moves.
pub live minute = if @playhead is some(exact) {
  (F64(logbook.shown.start) + exact).floor().to_int_clamped(@span.0, @span.1)
} else {
  @opening_minute
}

// A cold kiln is a dull first sight, so the page opens on the firebox at its hottest.
live opening_minute: Int = logbook.studied.curve(0).peak()?.minute else logbook.shown.start

pub live next_reading = logbook.shown.next_reading(lever.slides, @minute)
pub live previous_reading = logbook.shown.previous_reading(lever.slides, @minute)

// The minute of its own log that a section is showing.
pub fn minute_of(section: Int) -> Int { @minute + lever.slides[section] }

pub fn reset() {
  lever.hold_at(0)
  lever.line_up_by(none)
  @is_playing = false
  @playhead = none
}

pub fn seek(target: Int) {
  @is_playing = false
  @playhead = F64(target.clamp(@span.0, @span.1) - logbook.shown.start)
}

// Goes to where a section shows this minute of its own log.
pub fn seek_in(section: Int, own_minute: Int) { seek(own_minute - lever.slides[section]) }

// The same from a table, which may be far below the dragon.
pub fn show(section: Int, own_minute: Int) {
  seek_in(section, own_minute)
  Window.scroll_into_view("dragon")
}

pub fn toggle_playing() {
  if @is_playing {
    @is_playing = false
  } else {
    if @playhead is none or @minute == @span.1 { seek(logbook.shown.start) }
    @is_playing = true
  }
}

pub fn set_speed(chosen: Speed) { @speed = chosen }

task play {
  run while @is_playing

  var last_frame = await Window.next_frame()
  while @minute < @span.1 {
    now = await Window.next_frame()

    // A hidden tab gets no frames, so a long wait counts as a short one.
    seconds = min(now - last_frame, 250.0) / 1000.0
    last_frame = now
    pace = F64(logbook.shown.length()) / replay_seconds * @speed.factor

    // Releasing the lever can leave the playhead before the first minute that's shown.
    earliest = F64(@span.0 - logbook.shown.start)
    @playhead = @playhead.map(exact => max(exact, earliest) + pace * seconds)
  }

  @is_playing = false
}
