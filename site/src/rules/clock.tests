// Reads the times in order, and writes each one back.
fn rewritten(texts: [Str], counts_hours: Bool = false) -> List<Text> {
  var reader = Reader(counts_hours), written = List<Text>()
  for text in texts {
    minute = reader.read(text)
    written.push((reader.style else panic("a time has been read")).format(minute))
  }

  written
}

fn minutes_between(first: Str, second: Str) -> Int {
  var reader = Reader()
  start = reader.read(first)
  reader.read(second) - start
}

expect rewritten(["23:30", "0:10", "Day 3 9:05"]) == ["Day 1 23:30", "Day 2 00:10", "Day 3 09:05"]
expect rewritten(["friday 6pm", "12:15 AM", "12 pm"]) == ["Fri 18:00", "Sat 00:15", "Sat 12:00"]
expect rewritten(["2028-02-28T23:59:40", "00:01"]) == ["2028-02-28 23:59", "2028-02-29 00:01"]
expect rewritten(["9999-12-31 23:59"]) == ["9999-12-31 23:59"]
expect rewritten(["0", "95"]) == ["minute 0", "minute 95"]
expect rewritten(["0.5", "2", "26.25"], counts_hours: true) == ["30 min", "2 h", "26 h 15 min"]

expect minutes_between("Sun 23:00", "Mon 01:00") == 120
expect minutes_between("Mon 01:00", "Sun 23:00") == -120
expect minutes_between("1969-12-31 23:00", "01:00") == 120
expect minutes_between("Mon 01:00", "Thu 01:00") == 3 * 1440

test "a weekday may be 12 hours back, but not a minute more, and a numbered day may be any" {
  expect minutes_between("Mon 01:00", "Sun 13:00") == -720
  expect minutes_between("Mon 01:00", each("Sun 12:59", "Fri 01:00")) fails TimeError.needs_week
  expect minutes_between("Day 4 01:00", "Day 1 01:00") == -3 * 1440
}

test "a time with no day may be 12 hours on, but not a minute more" {
  expect minutes_between("18:00", "6:00") == 720
  expect minutes_between("18:00", "6:01") fails TimeError.needs_day
}

test "a time whose day would be a guess is refused" {
  expect rewritten(["14:35", "14:30"]) fails TimeError.needs_day
  expect rewritten(["00:05", "23:55"]) fails TimeError.needs_day
  expect rewritten(["12:30", "1:00"]) fails TimeError.needs_day
}

test "styles can't be mixed" {
  expect rewritten(["Fri 18:00", "Day 2 18:00"]) fails TimeError.mixed_styles
  expect rewritten(["90", "02:00"]) fails TimeError.mixed_styles
  expect rewritten(["18:00", "1830"]) fails TimeError.mixed_styles
}

test "what isn't a time is refused" {
  text = each("", "noon", "25:00", "9:60", "9:5", "13pm", "0630", "Fri", "1e3", "99999999999")
  expect rewritten([text]) fails TimeError.unreadable
}

test "a time reads back as the minute that was written" (minute: u16) {
  style = each(Style.day_number, Style.weekday, Style.date)
  var reader = Reader()
  expected = if style == :weekday { minute % 10_080 } else { minute }
  expect reader.read(style.format(minute)) == expected
}

test "a curve that's slid past the calendar's end still has a time to show" {
  var reader = Reader()
  expect Style.date.format(reader.read("9999-12-31 23:59") + 5000).ends_with("11:19")
}

expect [0, 45, 60, -135].map(duration) == ["0 min", "45 min", "1 h", "−2 h 15 min"]

test "any date and time is written back as it was read" (day: u32, time_of_day: u16) {
  date = time.date(Moment.epoch() + 24h * (Int(day) % 3_652_059 - 719_162))
  written = "{date} {(time_of_day % 24).zero_pad(2)}:{(time_of_day / 24 % 60).zero_pad(2)}"
  expect rewritten([written]) == [written]
}
