// What a written time means. None of this runs: it's what clock.stet is proved against.
import time

import ./numerals { are_digits, value_of }

// `above` is the minute of the line above, if there is one.
pub spec fn minute_meant(written: [u8], above: Int?, counts_hours: Bool) -> Int? {
  opaque
  text = written.trim().lower_ascii()
  has_leading_zero = text.size > 1 and text[0] == '0' and '0' <= text[1] <= '9'
  if not has_leading_zero and value_of(text, if counts_hours { 60 } else { 1 }) is some(elapsed) {
    return elapsed
  }

  if time_of_day_written(text) is some(time_of_day) {
    return if above is some(minute) { next_occurrence(time_of_day, minute) } else { time_of_day }
  }

  (day, rest) = try day_written(text, above)
  day * 1440 + (try time_of_day_written(rest.trim()))
}

// When it's next this time of day, if that's within 12 hours.
spec fn next_occurrence(time_of_day: Int, above: Int) -> Int? {
  today = above.floor_div(1440) * 1440 + time_of_day
  next = if today >= above { today } else { today + 1440 }
  if next - above <= 720 { next } else { none }
}

// Minutes after midnight, on either a 12-hour or a 24-hour clock.
pub spec fn time_of_day_written(text: [u8]) -> Int? {
  claim if result is some(minutes) { 0 <= minutes < 1440 }

  if not text.ends_with("am") and not text.ends_with("pm") { return clock_face(text) }
  figures = text[..text.size - 2].trim()
  shown = try clock_face(if figures.has(':') { figures } else { figures + ":00" })
  if not (1 <= shown / 60 <= 12) { return none }
  morning = if shown / 60 == 12 { shown - 720 } else { shown }
  if text.ends_with("pm") { morning + 720 } else { morning }
}

// Hours and minutes, as in 6:30 or 18:30:15, whose seconds are dropped.
pub spec fn clock_face(text: [u8]) -> Int? {
  claim if result is some(minutes) { 0 <= minutes < 1440 }

  parts = text.parts(':')
  if parts.size < 2 or parts.size > 3 or parts[1].size != 2 { return none }
  if parts.size == 3 and (parts[2].size != 2 or number_below(60, parts[2]) is none) { return none }
  (try number_below(24, parts[0])) * 60 + (try number_below(60, parts[1]))
}

spec fn number_below(limit: Int, text: [u8]) -> Int? {
  value = value_of_digits(text, 10)
  if text.size > 0 and are_digits(text) and value < limit { value } else { none }
}

// The day that a time begins with, and the rest of the time. Day 0 is 1970-01-01, or "Day 1", or
// the Monday of the first line's week.
pub spec fn day_written(text: [u8], above: Int?) -> (Int, [u8])? {
  if text.size >= 10 and time.parsed_date(text[..10]) is some(date) {
    return (time.epoch_day(date), text[if text.get(10) == 't' { 11 } else { 10 }..])
  }

  (word, some(rest)) = text.cut(' ') else return none
  if word == "day" {
    (number, some(time_text)) = rest.trim().cut(' ') else return none
    return ((try number_below(65_536, number)) - 1, time_text)
  }

  weekday = try weekday_named(word)
  (if above is some(minute) { nearest(weekday, minute.floor_div(1440)) } else { weekday }, rest)
}

spec fn weekday_named(word: [u8]) -> Int? {
  if word.size < 3 { return none }
  if word.is_prefix_of("monday") { return 0 }
  if word.is_prefix_of("tuesday") { return 1 }
  if word.is_prefix_of("wednesday") { return 2 }
  if word.is_prefix_of("thursday") { return 3 }
  if word.is_prefix_of("friday") { return 4 }
  if word.is_prefix_of("saturday") { return 5 }
  if word.is_prefix_of("sunday") { return 6 }
  none
}

spec fn nearest(weekday: Int, today: Int) -> Int {
  claim (result - weekday).floor_mod(7) == 0 and today - 3 <= result <= today + 3

  ahead = (weekday - today).floor_mod(7)
  if ahead <= 3 { today + ahead } else { today + ahead - 7 }
}
