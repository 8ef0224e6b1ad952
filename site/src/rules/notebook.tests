import ./helpers { Wait, complaints, listed, quoted_at }
import ./clock
import ./curve { Reading }
import ./firing { Note }

test "readings may be uneven, missing and out of order" {
  expect listed("min,Low,High\n50,300.50,?\n0,20\n\n7,,019°C\n") == ["0=20 50=300.50", "7=019"]
}

test "a row of nothing but no-break spaces is blank" {
  expect listed("min,A,B\n0,1,2\n,\u{a0},\u{a0}\n5,3,4") == ["0=1 5=3", "0=2 5=4"]
}

test "a spreadsheet's tabs, semicolons, decimal commas and thousands are understood" {
  expect listed("\u{feff}Hours\tA\tB\t\r\n1\t\t5\r\n1.5\t6\t7\r\n") == ["90=6", "60=5 90=7"]
  readings = read("min;A;B\n0;812,5;1\n1;1,250;2\n2;1,250.5", :celsius).sections[0].curve.readings
  expect readings.map(reading => reading.tenths) == [8125, 12_500, 12_505]
  expect readings.map(reading => reading.written) == ["812,5", "1,250", "1,250.5"]
}

test "every line that can't be read is reported by its number" {
  expect complaints("# Title\nmin,A,B\n0,1,2\n\n5,hot,2\n0,,3\n9,1,2,3\n10,9500\n11,70°F") == [
    "5: “hot” isn't a kiln temperature in °C.",
    "6: B already has a reading at this minute.",
    "7: “3” comes after the last section. Is there a comma too many?",
    "8: “9500” isn't a kiln temperature in °C.",
    "9: “70°F” isn't a kiln temperature in °C.",
  ]
}

test "a reading can't slip into the notes" {
  expect complaints("min,A,B,Notes\n0,1,2\n5,,10,20")[0].starts_with("3: “20” comes after")
}

test "a log needs a header, two sections and two times" {
  expect complaints(" \n") == ["1: There's no log here yet."]
  expect complaints("18:00,20,20\n19:00,90,40")[0].contains("has to name the columns")
  expect complaints("min,A\n0,1\n1,2")[0].contains("name 2 to 12 sections")
  expect complaints("min,a,b,c,d,e,f,g,h,i,j,k,l,m")[0].contains("name 2 to 12 sections")
  expect complaints("min,A,A") == ["1: Each section needs a name of its own."]
  expect complaints("min,A,B\n0,1,2")[0].contains("two different times")
  expect complaints("min,A,B\n0\n1")[0].contains("two different times")
}

test "a firing may last 31 days" {
  expect complaints("min,A,B\n0,1,2\n44640,1,2").is_empty()
  expect complaints("min,A,B\n0,1,2\n44641,1,2")[0].contains("longer than 31 days")
}

expect complaints("min,A,B\n0,1,2\n5,\"1,2")[0].starts_with("3: ")

test "every reading in a log is kept, as written, at its minute" (rows: Map<u8, (u8?, u8?)>) {
  var text = "minutes,A,B\n300,1,1\n301,1,1"
  for minute, (a, b) in rows { text.add("\n{minute},{cell_for(a)},{cell_for(b)}") }

  sections = read(text, :celsius).sections
  for minute, (a, b) in rows {
    for i, degrees in [a, b] {
      heat = sections[i].curve.heat_at(minute, 120)
      expect (if heat is :logged(reading) { reading.written } else { "" }) == cell_for(degrees)
    }
  }
}

fn cell_for(degrees: u8?) -> Text { "{degrees else return ""}.50" }

test "stepping finds the nearest reading of any section" {
  firing = read("min,A,B\n0,1,\n5,,2\n9,3,", :celsius)
  expect [0, 5, 9].map(minute => firing.next_reading([0, 0], minute)) == [5, 9, none]
  expect [0, 5, 9].map(minute => firing.previous_reading([0, 0], minute)) == [none, 0, 5]
  expect firing.next_reading([0, 3], 0) == 2 and firing.previous_reading([0, 7], 0) == -2
  expect firing.span([0, 7]) == (-2, 9)
}

test "a quote mark in the notes can't swallow the lines below it" {
  (opening, closing) = each(("\"", "\""), ("\"Big logs", "Ash 2\""))
  expect complaints("min,A,B,Notes\n0,1,2,Stoked\n5,3,4,{opening}\n9,-,6,{closing}\n12,7,8")
    == ["3: A quote mark here runs on over the readings below. Close it, or take it out."]
}

test "a spreadsheet's note may have several lines" {
  expect listed("min,A,B,Notes\n0,1,2,\"Lit\n18:30, rain\"\n5,3,4") == ["0=1 5=3", "0=2 5=4"]
}

type Degrees = Int where -99 <= it <= 3499
data Visit { wait: Wait, names_day: Bool, is_twelve_hour: Bool, low: Degrees?, high: Degrees? }
type Visits = List<Visit> where it.size <= 25

// A time as a crew might write it, counted from a midnight that was a Friday, or 2028-02-28.
fn handwritten(minute: Int, style: clock.Style, visit: Visit) -> Text {
  (day, hour, past) = (minute / 1440, minute % 1440 / 60, (minute % 60).zero_pad(2))
  half = if hour < 12 { "AM" } else { "pm" }
  time = if visit.is_twelve_hour { "{(hour + 11) % 12 + 1}:{past} {half}" } else { "{hour}:{past}" }
  match style {
    :minutes => "{minute}"
    :hours => (F64(minute) / 60.0).to_fixed(2)
    _ if not visit.names_day => time
    :day_number => "Day {day + 1} {time}"
    :weekday => "{["Fri", "sat", "Sunday", "MON", "Tues", "Wed", "Thurs"][day % 7]} {time}"
    :date if day < 2 => "2028-02-{28 + day} {time}"
    :date => "2028-03-{(day - 1).zero_pad(2)} {time}"
  }
}

test "a log in any style is accepted, and has just the readings that were written" (
  visits: Visits,
  style: clock.Style,
) {
  (separator, mark, line_end) =
    each((", ", ".", "\n"), ("\t", ",", "\r\n"), (";", ",", "\n# Aside\n\n"))
  heading = match style {
    :minutes => "Minutes"
    :hours => "Hours"
    else => "Time"
  }

  origin = match style {
    :weekday => 4 * 1440
    :date => 21_242 * 1440
    else => 0
  }

  opening = Visit { wait: 30, names_day: true, is_twelve_hour: false, low: 20, high: 18 }
  var text = [heading, "Low", "High"].join(separator), minute = 0
  var expected = List.filled(2, List<Reading>())
  for visit in List.filled(2, opening) + visits {
    minute += visit.wait
    text.add("{line_end}{handwritten(minute, style, visit)}")
    for i, temperature in [visit.low, visit.high] {
      text.add(separator)
      degrees = temperature else continue
      (written, tenths) = ("{degrees}{mark}50", degrees * 10 + (if degrees < 0 { -5 } else { 5 }))
      text.add(written)
      expected[i].push(Reading { minute: origin + minute, tenths, written })
    }
  }

  firing = read(text, :celsius)
  expect firing.sections.map(section => section.curve.readings) == expected
  expect (firing.style, firing.start, firing.end) == (style, origin + 30, origin + minute)
}

test "a log may have 50,000 readings" {
  var text = "min,A,B"
  for minute in 0..25_000 { text.add("\n{minute},1,2") }

  expect complaints(text).is_empty()
  expect complaints("{text}\n25000,1") == ["1: The page can replay up to 50,000 readings."]
}

test "ditto marks can't swallow a line that has a slip in it" {
  expect complaints("min,A,B,Notes\n0,1,2,Stoked\n5,3,4,\"\n9h,5,6,\"\n12,7,8")
    == ["3: A quote mark here runs on over the readings below. Close it, or take it out."]
}

test "lines may end as an old Mac ends them" {
  expect complaints("min,A,B,Notes\r0,1,2,Stoked\r5,3,4,\"\r9,5,6,\"\r12,7,8").size == 1
  expect listed("# Title\rmin,A,B\r0,1,2\r5,3,4") == ["0=1 5=3", "0=2 5=4"]
}

// What may stand where a time should be, and what may be written beside the readings.
const spoiled_times = ["9h", "", "###", "#DIV/0!", "#N/A", "#¡VALOR!", "#ЗНАЧ!", "#GETTING_DATA"]
const odd_notes = ["", "Stoked", "\"", "#2 damper", "Ash 2\" deep"]

data Line { spoiled_by: u8?, note: u8 }
type Lines = List<Line> where it.size <= 4

test "however its lines are spoiled, a log is refused or has all of their readings" (lines: Lines) {
  (separator, line_end) = (each(",", "\t", ";", "|"), each("\n", "\r\n", "\r"))
  var rows: List<Text> = ["min,A,B,Notes", "0,1,2", "1,1,2"], is_sound = true
  for i, line in lines {
    time = line.spoiled_by.map(n => "{spoiled_times[n % spoiled_times.size]}") else "{i + 2}"
    note = odd_notes[line.note % odd_notes.size]
    rows.push("{time},30,40,{note}")
    if line.spoiled_by is not none or note == "\"" { is_sound = false }
  }

  firing = read(rows.join(line_end).replace(",", separator), :celsius) catch _ {
    expect not is_sound
    return
  }

  expect firing.sections.all(section => section.curve.readings.size == lines.size + 2)
}

test "a point that may mark the thousands isn't taken for a decimal point" {
  expect complaints("Zeit;A;B\n18:00;980;812,5\n19:00;1.250;900")
    == ["3: Is “1.250” 1250? If so, take out its point. If not, write 1.2500."]
  expect complaints("Minutes;A;B\n990;20;18\n1.080;90;30")
    == ["3: Is “1.080” 1080? If so, take out its point. If not, write 1.0800."]
}

test "one stoker's 18.5 doesn't settle what another meant by 1.250" {
  expect complaints("min;A;B\n0;980;18.5\n5;1.250;900").size == 1
}

test "a data logger's three decimals are still decimals on a cold morning" {
  readings = read("min,A,B\n0,1.250,2.000\n5,20.125,3.500", :celsius).sections[0].curve.readings
  expect readings.map(reading => reading.tenths) == [13, 201]
}

test "a number's own comma doesn't split it into two readings" {
  (row, number) = each(
    ("19:00, 1,050, 950, -", "1,050"),
    ("19:00, 812,5, 950", "812,5"),
    ("19:00,990,1,150", "1,150"),
  )

  expect complaints("Time, A, B, C, Notes\n18:00, 980, 900, 800\n{row}")
    == ["3: Is “{number}” one reading? If so, write it with no comma. If not, add a space."]
}

test "a cold probe beside a hot one is believed in a spreadsheet's even rows" {
  expect listed("min,A,B\n0,1,250\n5,2,300") == ["0=1 5=2", "0=250 5=300"]
}

test "a reading can't slip into the notes behind a dash" {
  expect complaints("min,A,B,Notes\n0,1,2\n5,,,-,950")
    == ["3: “950” comes after the last section. Is there a comma too many?"]
}

type KilnTenths = Int where 0 <= it <= 25_000
type Heats = List<KilnTenths> where 1 <= it.size <= 3

fn with_marks(tenths: Int, thousands: Str, decimals: Str) -> Text {
  whole = (tenths / 10).with_commas().replace(",", thousands)
  if tenths % 10 == 0 { whole } else { "{whole}{decimals}{tenths % 10}" }
}

// Between bare commas, readings of 1 and 100 are written just as one of 1,100 is.
fn run_together(cells: [Text]) -> Bool {
  for i in 1..cells.size {
    if cells[i - 1] is "1" | "2" | "3" and cells[i].cut('.').0.size == 3 { return true }
  }

  false
}

test "whatever marks its numbers have, a log is refused or has the values that were meant" (
  heats: Heats,
  is_rounded: Bool,
) {
  (thousands, decimals) = each(("", "."), (",", "."), ("", ","), (".", ","))
  separator = each(", ", ",", ";", "\t")

  // Nothing could tell 812,5 from two readings if no comma has a space after it.
  if separator == "," and decimals == "," { return }
  meant = heats.map(tenths => if is_rounded { tenths / 10 * 10 } else { tenths })
  cells = meant.map(tenths => with_marks(tenths, thousands, decimals))
  text = "min A B C D E F Notes\n0 20 20\n5 {cells.join(" ")}".replace(" ", separator)
  firing = read(text, :celsius) catch _ {
    expect (separator == "," and run_together(cells))
      or cells.any(cell => cell.contains(separator.first_bytes(1)))
      or (thousands == "." and meant.any(tenths => tenths >= 10_000))
    return
  }

  for i, section in firing.sections {
    expect section.curve.first_after(0).map(reading => Int(reading.tenths)) == meant.get(i)
  }
}

test "the day on which the kiln is opened isn't taken for a day of the firing" {
  expect complaints("Time,A,B\nThu 18:00,20,20\nSun 12:00,1280,1250\nFri 10:00,60,70")
    .any(complaint => complaint.starts_with("4: “Fri 10:00” could be before or after"))
}

test "a weekday that wasn't changed at midnight doesn't move the night back a day" {
  expect complaints("Time,A,B\nFri 23:00,500,400\nFri 00:30,600,500\n01:30,700,600").size == 1
}

test "a column that's headed °F isn't shown as °C" {
  expect complaints("min,Low (°F),High (°F)\n0,2300,2200\n5,2310,2210")
    == ["1: “Low (°F)” isn't in °C. Choose the log's own scale below."]
}

test "wherever a log names its scale, it's accepted in just that one" (
  named: Scale,
  chosen: Scale,
) {
  text =
    each("min,A U,B\n0,1,2", "min,A,B (U)\n0,1,2", "min,A,B\n0,1U,2").replace("U", named.symbol)
  is_accepted = (read("{text}\n5,3,4", chosen).scale == chosen) catch _ { false }
  expect is_accepted == (named == chosen)
}

test "two notes at one minute are both shown" {
  firing = read("min,A,B,Notes\n0,1,,Lit\n0,,2,Rain\n5,3,4", :celsius)
  expect firing.latest_note(0)?.text == "Lit; Rain"
}

test "every note is on show at its minute, in whatever order the lines come" (minutes: List<u8>) {
  var text = "min,A,B,Notes\n0,1,2\n9,3,4"
  for i, minute in minutes { text.add("\n{minute % 10},,,<{i}>") }

  firing = read(text, :celsius)
  for i, minute in minutes {
    expect firing.latest_note(minute % 10) is some(note)
      and note.minute == minute % 10
      and note.text.contains("<{i}>")
  }
}

test "a set-aside reading is kept apart from the curve" {
  section = read("min;A;B\n9;812,5 ?;1\n0;20;?\n5;1,250?;2", :celsius).sections[0]
  expect section.curve.readings.map(reading => reading.minute) == [0]
  expect section.set_aside.readings.map(reading => (reading.minute, reading.tenths))
    == [(5, 12_500), (9, 8125)]
}

test "it's still its section's one reading for that minute" {
  (first, second) = each(("700", "710?"), ("700?", "710"), ("700?", "710?"))
  expect complaints("min,A,B\n0,1,2\n5,3,{first}\n5,,{second}")
    == ["4: B already has a reading at this minute."]
}

test "and it's one of a log's 50,000" {
  var text = "min,A,B"
  for minute in 0..25_000 { text.add("\n{minute},1?,2?") }

  expect complaints(text).is_empty()
  expect complaints("{text}\n25000,1?") == ["1: The page can replay up to 50,000 readings."]
}

test "its marks are asked about as any reading's are, and it settles no other's" {
  expect complaints("min, A, B, C\n0, 1, 2\n5, 812,5?, 900")[0].starts_with("3: Is “812,5?” one")
  expect complaints("min;A;B\n0;980;20\n5;1.250?;900")[0].starts_with("3: Is “1.250?” 1250?")
  expect complaints("min;A;B\n0;980;20.125?\n5;1.250;900")[0].starts_with("3: Is “1.250” 1250?")
  expect complaints("min;A;B\n0;980;20.125\n5;1.250?;900").is_empty()
}

test "a note that asks about a number is still a note" {
  (cell, note) = each(("about 1200?", "about 1200?"), ("\"Lit\n18:30, 700?\"", "Lit\n18:30, 700?"))
  expect read("min,A,B,Notes\n0,1,2,{cell}\n5,3,4", :celsius).notes
    == [Note { minute: 0, text: note }]
  expect complaints("min,A,B\n0,1,2,1200?\n5,3,4")[0].starts_with("2: “1200?” comes after")
}

test "a quote mark can't swallow readings that are set aside" {
  below = each("9,5?,6?,Ash 2\"", "7,5?\n9,,,Ash 2\"")
  expect complaints("min,A,B,Notes\n0,1,2\n5,3,4,\"Big logs\n{below}\n12,7,8")
    == ["3: A quote mark here runs on over the readings below. Close it, or take it out."]
}

test "stepping and the span take in readings that are set aside, wherever they're slid" {
  firing = read("min,A,B\n0,1,1?\n3,,2\n5,,3?\n7,,4\n9,5,5?", :celsius)
  expect [0, 3, 5, 7].map(minute => firing.next_reading([0, 0], minute)) == [3, 5, 7, 9]
  expect [3, 5, 7, 9].map(minute => firing.previous_reading([0, 0], minute)) == [0, 3, 5, 7]
  expect firing.next_reading([0, -4], 11) == 13 and firing.previous_reading([0, 4], -1) == -4
  expect firing.span([0, 4]) == (-4, 9) and firing.span([0, -4]) == (0, 13)
}

fn with_line_4(line: Str) -> Text {
  "Hours, Firebox, Top, Notes\n0, 900, 800\n1, 1100, 1000\n{line}"
}

test "the last section's reading isn't cut in two, to make a note of its end" {
  (line, number) = each(
    ("2, 1200, 1,150?", "1,150?"),
    ("2, 1200, 1290,5 ?", "1290,5 ?"),
    ("2, 1200, 1,150 cone 6 down", "1,150 cone 6 down"),
    ("2, 1200, 1,150°F", "1,150°F"),
    ("2,1200,1,150 cone 6 down", "1,150 cone 6 down"),
  )

  expect complaints(with_line_4(line))
    == ["4: Is “{number}” one reading? If so, write it with no comma. If not, add a space."]
}

test "a set-aside reading can't slip into the notes" {
  (line, stray) =
    each(("2, 1200, , 1100?", "1100?"), ("2, 1200, 1150, 1200?", "1200?"), ("2,1200,812,5?", "5?"))
  expect complaints(with_line_4(line))
    == ["4: “{stray}” comes after the last section. Is there a comma too many?"]
}

test "a note with words may begin or end with a number" {
  (line, top, note) = each(
    ("2, 1200, 1150, 6 logs in", "1150°C", "6 logs in"),
    ("2,1200,1150,6 logs in", "1150°C", "6 logs in"),
    ("2,1200,1150, lit, at last", "1150°C", "lit, at last"),
    ("2, 1200, 1150, about 1200?", "1150°C", "about 1200?"),
    ("2, 1200, 1150?, 6 logs in", "1150°C?", "6 logs in"),
    (`2, 1200, 1150,"6 logs, split"`, "1150°C", "6 logs, split"),
    (`2, ,"1150",6 logs in`, "1150°C", "6 logs in"),
  )

  firing = read(with_line_4(line), :celsius)
  expect quoted_at(firing, 120)[1] == top and firing.notes == [Note { minute: 120, text: note }]
}

test "wherever a number stands, and whatever follows it, it's read whole or its line is refused" (
  tenths: KilnTenths,
) {
  set_time_limit(5m)
  number = each(
    with_marks(tenths, "", "."),
    with_marks(tenths, "", ","),
    with_marks(10_000 + tenths / 20 * 10, ",", "."),
  )

  ending = each("", "?", " ?", "°C", "°C?", "°F", " cone 6 down")
  (separator, note) = (each(", ", ",", ";", "\t"), each("", "6 logs in"))

  // The last of these columns is Notes, where words make a note of any number.
  column = each(0..4)
  is_in_notes = column == 3
  if is_in_notes and ending is "°F" | " cone 6 down" { return }

  // Nothing could tell 812,5 from two cells if no comma has a space after it.
  if separator == "," and number.has(',') and number == with_marks(tenths, "", ",") { return }

  var cells = List<Text>.filled(column, "900") + ["{number}{ending}"]
  if not note.is_empty() { cells += List<Text>.filled(max(2 - column, 0), "-") + [note] }
  opening = "min A B C Notes\n0 20 20\n5 ".replace(" ", separator)
  is_sound = not is_in_notes
    and ending is not "°F" | " cone 6 down"
    and not (separator.starts_with(",") and number.has(','))
  firing = read(opening + cells.join(separator), :celsius) catch refusal {
    expect refusal.problems.map(problem => problem.line) == [3]
    expect not is_sound
    return
  }

  expect is_sound
  quoted = "{number}°C{if ending.ends_with("?") { "?" } else { "" }}"
  expect quoted_at(firing, 5)
    == List<Text>.filled(column, "900°C") + [quoted] + List<Text>.filled(2 - column, "")
}

// Ways to fill a cell, in which N stands for its number.
const ditto = `"`
const tabbed = "\"\tN\""
const fillings = ["N", `"N"`, "", `""`, ditto, tabbed]

test "however its cells are quoted, a row keeps each reading in its section or is refused" {
  separator = each("\t", ",", ";", "|")
  time = each("N", `"N"`, ditto, tabbed)
  sections = [each(fillings), each(fillings), each(fillings)]
  note = each("", "Big\tlogs")
  cells = [time.replace("N", "5")]
    + List.filled_by(3, i => sections[i].replace("N", "{700 + i}"))
    + [if note.is_empty() { "" } else { "\"{note}\"" }]
  around = "min,A,B,C,Notes\n0,1,2,3,\"Lit,\nat last\"\nROW\n9,4,5,6".replace(",", separator)
  is_sound = [ditto, tabbed].all(filling => time != filling and not sections.has(filling))
  firing = read(around.replace("ROW", cells.join(separator)), :celsius) catch refusal {
    expect not is_sound and refusal.problems.map(problem => problem.line) == [4]
    return
  }

  expect is_sound
  expect quoted_at(firing, 5)
    == List<Text>.filled_by(3, i => if sections[i].has('N') { "{700 + i}°C" } else { "" })
  expect firing.notes[1..].map(found => found.text).join("") == note
}

test "a tab outside the quote marks, or in a heading or a note, is no ditto" {
  expect listed("min,A,B\n0,\t1,2\t\n5,3,4") == ["0=1 5=3", "0=2 5=4"]
  expect listed("min\t\"A\ta\"\tB\tNotes\n0\t1\t2\n\t\t\t\"\t\"\n5\t3\t4") == ["0=1 5=3", "0=2 5=4"]
}

fn asks_about_a_time(line: Int, time: Str) -> Text {
  "{line}: Is “{time}” one time? If so, write it with no comma, as in 2.5 or 1020. If not, add a space after the comma."
}

test "a time's own comma doesn't move its row's readings" {
  hours = "Hours, A, B, C\n0, 100, 50, 20\n1, 200\n"
  expect complaints("{hours}2,5, 350, 300") == [asks_about_a_time(4, "2,5")]
  expect quoted_at(read("{hours}2.5, 350, 300", :celsius), 150) == ["350°C", "300°C", ""]
  expect complaints("Minutes, A, B, C\n900, 800, 700, 600\n960, 850, 750\n1,020, 900, 800")
    == [asks_about_a_time(4, "1,020")]
}

test "a figure may follow a clock time's comma, or any time's if no section's comma has a space" {
  expect listed("Hours,A,B\n0,100\n1,200,100\n3,400,300")
    == ["0=100 60=200 180=400", "60=100 180=300"]
  expect listed("Time, A, B\n18:00, 20, 18\n18:45,95, 21") == ["1080=20 1125=95", "1080=18 1125=21"]
  expect listed("min, A, B\n0, 20, 18\n5,\"1,250\", 21") == ["0=20 5=1,250", "0=18 5=21"]
}

test "whatever marks a time has, and however its row is spaced, the row is read as meant or refused" (
  wait: Wait,
) {
  // A tenth of an hour is six minutes.
  minute = 1020 + wait / 6 * 6
  (heading, time) = each(
    ("Minutes", "{minute}"),
    ("Minutes", minute.with_commas()),
    ("Hours", with_marks(minute / 6, "", ".")),
    ("Hours", with_marks(minute / 6, "", ",")),
    ("Time", clock.Style.day_number.format(minute)),
  )

  (first, second, third) = (each(",", ", "), each(",", ", "), each(",", ", "))
  note = each("", ", lit, at last")
  log = "{heading},A,B,C,D,Notes\n{if heading == "Time" { "0:00" } else { "0" }},20\n"
  row = "{time}{first}700{second}-{third}900{if note.is_empty() { "" } else { ",{note}" }}"

  // Only a space shows that a row's commas aren't all alike.
  is_spaced = second == ", " or third == ", "
  if time.has(',') and not is_spaced and first == "," { return }

  is_doubtful = time.has(',') or (heading != "Time" and first == "," and is_spaced)
  firing = read(log + row, :celsius) catch refusal {
    expect is_doubtful and refusal.problems.map(problem => problem.line) == [3]
    return
  }

  expect quoted_at(firing, minute) == ["700°C", "", "900°C", ""] and not is_doubtful
}

test "any kind of blank is no reading, and any heading of notes may be padded with empty ones" {
  log = "Minutes;A;B;REMARKS;;\n0;20;N/A;Lit\n30;--;25\n60;90;—\n90;–;70"
  expect listed(log) == ["0=20 60=90", "30=25 90=70"]
  expect read(log, :celsius).notes == [Note { minute: 0, text: "Lit" }]
}

test "each line is refused for its first fault, and its time comes before its commas" {
  log = "Hours, A, B, C\n0, 100, 50, 20\nsoon, 1,050, 900\n2,5, 350, 300\n3, 1,050, 900"
  expect complaints(log) == [
    "3: “soon” isn't a time. Try 18:30, Fri 18:30, Day 2 18:30 or 2027-05-14 18:30.",
    asks_about_a_time(4, "2,5"),
    "5: Is “1,050” one reading? If so, write it with no comma. If not, add a space.",
  ]
}

test "a point is asked about only once every line can be read" {
  log = "Minutes;A;B\n0;980;20\n5;1.250;900\n9;hot;900"
  expect complaints(log) == ["4: “hot” isn't a kiln temperature in °C."]
  expect complaints(log.replace("hot", "990"))
    == ["3: Is “1.250” 1250? If so, take out its point. If not, write 1.2500."]
}

test "a quote mark that runs on comes before one below it that's never closed" {
  expect complaints("min,A,B,Notes\n5,30,40,\"\n9,50,60,\"\n12,70,80,\"")
    == ["2: A quote mark here runs on over the readings below. Close it, or take it out."]
}

test "a quote mark that runs on comes before any other fault, even one above it" {
  expect complaints("Minutes,A,B,Notes\n0,hot,20\n5,30,40,\"\n9,50,60,\"\n12,70,80")
    == ["3: A quote mark here runs on over the readings below. Close it, or take it out."]
}
