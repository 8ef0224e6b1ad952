// Times as a crew writes them in a notebook, and as the page writes them back.
import time

import ./curve { Minute }
import ./numerals
import ./written_times { clock_face, day_written, minute_meant, time_of_day_written }

pub const minutes_a_day = 24 * 60

const weekdays = ["Monday", "Tuesday", "Wednesday", "Thursday", "Friday", "Saturday", "Sunday"]

// How a log counts time. The page uses the same style, so that a time can be found in the notebook.
pub type Style = minutes | hours | day_number | weekday | date

pub table TimeError | message: Str {
  unreadable        | "isn't a time. Try 18:30, Fri 18:30, Day 2 18:30 or 2027-05-14 18:30."
  needs_day         | "isn't in the 12 hours after the line above. Write its day in front of it."
  needs_week        | "could be before or after the line above. Check its day, or use dates or Day 1, Day 2 throughout."
  mixed_styles      | "isn't written in the same way as the times above it."
}

// Reads a log's times in order, since a time with no day takes its day from the line above.
pub type Reader {
  pub readonly style: Style?,
  pub readonly previous: Minute?,
  pub readonly counts_hours: Bool,
}
  claim (@style is none) == (@previous is none)

// With `counts_hours`, a plain number is hours and not minutes.
pub fn Reader.new(counts_hours: Bool = false) -> Reader {
  Reader { style: none, previous: none, counts_hours }
}

pub fn Reader.read(edit self, text: Str) -> Minute fails TimeError {
  spec meant = minute_meant(text, old @previous, old @counts_hours)
  claim @counts_hours == old @counts_hours
  claim if succeeds { meant == result and @previous == result } else { identical(self, old self) }

  // A plain number is written back in the unit that it was read in.
  claim if succeeds {
    @style != some(if @counts_hours { Style.minutes } else { Style.hours })
  }

  // A log that doesn't say which week it is never has a line put long before the one above.
  claim if succeeds and @style == :weekday and old @previous is some(above) {
    result >= above - 720
  }

  // Short of that, a time that makes sense is refused only if the lines above are in another style.
  claim if meant is some(minute) and minute.abs() <= 5_000_000_000 {
    succeeds
      or fails :mixed_styles
      or (old @style == :weekday and old @previous is some(above) and minute < above - 720)
  }

  (style, count) = @interpret(text.trim().lower_ascii())
  minute = Minute.of(count) else fail TimeError.unreadable
  if (@style else style) != style { fail TimeError.mixed_styles }

  // A weekday that's far behind could just as well be in the week to come.
  if style == :weekday and minute < (@previous else minute) - minutes_a_day / 2 {
    fail TimeError.needs_week
  }

  @style = style
  @previous = minute
  minute
}

// Whether this could be the first time of a log.
pub fn is_time(text: Str) -> Bool {
  var times = Reader()
  _ = times.read(text) catch _ { return false }
  true
}

fn Reader.interpret(self, text: Str) -> (Style, Int) fails TimeError {
  if read_elapsed(text, if @counts_hours { 60 } else { 1 }) is some(elapsed) {
    return (if @counts_hours { :hours } else { :minutes }, elapsed)
  }

  if read_time_of_day(text) is some(time_of_day) { return @follow_on(time_of_day) }

  (style, day, rest) = @read_day(text) else fail TimeError.unreadable
  (style, day * minutes_a_day + (read_time_of_day(rest.trim()) else fail TimeError.unreadable))
}

// A time with no day may cross midnight. But one that's far ahead could just as well be a little
// behind, and a wrong guess would move every later reading by a day.
fn Reader.follow_on(self, time_of_day: Int) -> (Style, Int) fails TimeError {
  (some(style), some(previous)) = (@style, @previous) else return (:day_number, time_of_day)
  if style is :minutes | :hours { fail TimeError.mixed_styles }
  ahead = (time_of_day - previous).floor_mod(minutes_a_day)
  if ahead > minutes_a_day / 2 { fail TimeError.needs_day }
  (style, previous + ahead)
}

// Reads the day that begins a time, and returns the text that follows it.
fn Reader.read_day(self, text: Str) -> (Style, Int, Text)? {
  spec written = day_written(text, @previous)
  claim if result is some((_, day, rest)) { written == (day, rest.bytes) } else { written is none }

  if time.Date.parse(text.first_bytes(10)) is some(date) {
    rest = try text.slice(10, text.size)
    return (:date, date.day_number(), rest.strip_prefix("t") else rest)
  }

  (word, some(rest)) = text.cut(' ') else return none
  if word == "day" {
    (number, some(time_text)) = rest.trim().cut(' ') else return none
    return (:day_number, Int(try u16.of(try number.parse_digits(10))) - 1, time_text)
  }

  weekday = try weekdays.find_where(name => word.size >= 3 and name.lower_ascii().starts_with(word))
  (:weekday, @nearest_day(weekday), rest)
}

fn Reader.nearest_day(self, weekday: Int) -> Int {
  today = (@previous else return weekday).floor_div(minutes_a_day)
  today + (weekday - today + 3).floor_mod(7) - 3
}

fn read_elapsed(text: Str, minutes_each: numerals.Units) -> Int? {
  // A number such as 0630 is surely a time of day that lacks its colon.
  if text.size > 1 and text[0] == '0' and text[1].is_digit() { return none }
  numerals.read(text, minutes_each)
}

// Reads "18:30", "6:30 pm", "6pm" or a data logger's "18:30:15" as minutes after midnight.
fn read_time_of_day(text: Str) -> Int? {
  claim result == time_of_day_written(text)

  for half, suffix in ["am", "pm"] {
    digits = (text.strip_suffix(suffix) else continue).trim()
    minutes = try read_digits(if digits.has(':') { digits } else { "{digits}:00" })
    return if 60 <= minutes < 13 * 60 { minutes % 720 + half * 720 } else { none }
  }

  read_digits(text)
}

fn read_digits(text: Str) -> Int? {
  claim result == clock_face(text)

  parts = text.split(':').list()
  if not (2 <= parts.size <= 3) or parts[1..].any(part => part.size != 2) { return none }
  (hour, minute) = (try parts[0].parse_digits(10), try parts[1].parse_digits(10))
  second = try (parts.get(2) else "00").parse_digits(10)
  if hour > 23 or minute > 59 or second > 59 { return none }
  hour * 60 + minute
}

pub fn Style.format(self, minute: Int) -> Text {
  // The time of day that's shown means what the log's did.
  claim if self is :day_number | :weekday | :date {
    result.size > 5 and clock_face(result.bytes[result.size - 5..]) == minute.floor_mod(1440)
  }

  day = minute.floor_div(minutes_a_day)
  match self {
    :minutes => "minute {minute}"
    :hours => duration(minute)
    :day_number => "Day {day + 1} {format_time_of_day(minute)}"
    :weekday => "{weekdays[day.floor_mod(7)].first_bytes(3)} {format_time_of_day(minute)}"
    :date => "{time.date(Moment.epoch() + 24h * day)} {format_time_of_day(minute)}"
  }
}

fn format_time_of_day(minute: Int) -> Text {
  claim result.size == 5 and clock_face(result) == minute.floor_mod(1440)

  since_midnight = minute.floor_mod(minutes_a_day)
  "{(since_midnight / 60).zero_pad(2)}:{(since_midnight % 60).zero_pad(2)}"
}

pub fn duration(minutes: Int) -> Text {
  sign = if minutes < 0 { "−" } else { "" }
  match (minutes.abs() / 60, minutes.abs() % 60) {
    (0, rest) => "{sign}{rest} min"
    (hours, 0) => "{sign}{hours} h"
    (hours, rest) => "{sign}{hours} h {rest} min"
  }
}
