import ./clock
import ./firing { Note }
import ./helpers { Wait, asks_about_a_time, complaints, listed, quoted_at }
import ./notebook { read }

// Quote marks that run on.

test "a quote mark in the notes can't swallow the lines below it" {
  (opening, closing) = each(("\"", "\""), ("\"Big logs", "Ash 2\""))
  expect complaints("min,A,B,Notes\n0,1,2,Stoked\n5,3,4,{opening}\n9,-,6,{closing}\n12,7,8")
    == ["3: A quote mark here runs on over the readings below. Close it, or take it out."]
}

test "ditto marks can't swallow a line that has a slip in it" {
  expect complaints("min,A,B,Notes\n0,1,2,Stoked\n5,3,4,\"\n9h,5,6,\"\n12,7,8")
    == ["3: A quote mark here runs on over the readings below. Close it, or take it out."]
}

test "a quote mark can't swallow readings that are set aside" {
  below = each("9,5?,6?,Ash 2\"", "7,5?\n9,,,Ash 2\"")
  expect complaints("min,A,B,Notes\n0,1,2\n5,3,4,\"Big logs\n{below}\n12,7,8")
    == ["3: A quote mark here runs on over the readings below. Close it, or take it out."]
}

// Ditto marks between tabs.

// Ways to fill a cell, in which N stands for its number.
const ditto = `"`
const tabbed = "\"\tN\""
const fillings = ["N", `"N"`, "", `""`, ditto, tabbed]

test "however its cells are quoted, a row keeps each reading in its section or is refused" {
  separator = each("\t", ",", ";", "|")
  time = each("N", `"N"`, ditto, tabbed)
  sections = [each(fillings), each(fillings), each(fillings)]
  note = each("", "Big\tlogs")
  cells = [time.replace("N", "5")]
    + List.filled_by(3, i => sections[i].replace("N", "{700 + i}"))
    + [if note.is_empty() { "" } else { "\"{note}\"" }]
  around = "min,A,B,C,Notes\n0,1,2,3,\"Lit,\nat last\"\nROW\n9,4,5,6".replace(",", separator)
  is_sound = [ditto, tabbed].all(filling => time != filling and not sections.has(filling))
  firing = read(around.replace("ROW", cells.join(separator)), :celsius) catch refusal {
    expect not is_sound and refusal.problems.map(problem => problem.line) == [4]
    return
  }

  expect is_sound
  expect quoted_at(firing, 5)
    == List<Text>.filled_by(3, i => if sections[i].has('N') { "{700 + i}°C" } else { "" })
  expect firing.notes[1..].map(found => found.text).join("") == note
}

test "a tab outside the quote marks, or in a heading or a note, is no ditto" {
  expect listed("min,A,B\n0,\t1,2\t\n5,3,4") == ["0=1 5=3", "0=2 5=4"]
  expect listed("min\t\"A\ta\"\tB\tNotes\n0\t1\t2\n\t\t\t\"\t\"\n5\t3\t4") == ["0=1 5=3", "0=2 5=4"]
}

// Commas in a time.

test "a time's own comma doesn't move its row's readings" {
  hours = "Hours, A, B, C\n0, 100, 50, 20\n1, 200\n"
  expect complaints("{hours}2,5, 350, 300") == [asks_about_a_time(4, "2,5")]
  expect quoted_at(read("{hours}2.5, 350, 300", :celsius), 150) == ["350°C", "300°C", ""]
  expect complaints("Minutes, A, B, C\n900, 800, 700, 600\n960, 850, 750\n1,020, 900, 800")
    == [asks_about_a_time(4, "1,020")]
}

test "a figure may follow a clock time's comma, or any time's if no section's comma has a space" {
  expect listed("Hours,A,B\n0,100\n1,200,100\n3,400,300")
    == ["0=100 60=200 180=400", "60=100 180=300"]
  expect listed("Time, A, B\n18:00, 20, 18\n18:45,95, 21") == ["1080=20 1125=95", "1080=18 1125=21"]
  expect listed("min, A, B\n0, 20, 18\n5,\"1,250\", 21") == ["0=20 5=1,250", "0=18 5=21"]
}

test "whatever marks a time has, and however its row is spaced, the row is read as meant or refused" (
  wait: Wait,
) {
  // A tenth of an hour is six minutes.
  minute = 1020 + wait / 6 * 6
  (heading, time) = each(
    ("Minutes", "{minute}"),
    ("Minutes", minute.with_commas()),
    ("Hours", with_marks(minute / 6, "", ".")),
    ("Hours", with_marks(minute / 6, "", ",")),
    ("Time", clock.Style.day_number.format(minute)),
  )

  (first, second, third) = (each(",", ", "), each(",", ", "), each(",", ", "))
  note = each("", ", lit, at last")
  log = "{heading},A,B,C,D,Notes\n{if heading == "Time" { "0:00" } else { "0" }},20\n"
  row = "{time}{first}700{second}-{third}900{if note.is_empty() { "" } else { ",{note}" }}"

  // Only a space shows that a row's commas aren't all alike.
  is_spaced = second == ", " or third == ", "
  if time.has(',') and not is_spaced and first == "," { return }

  is_ambiguous = time.has(',') or (heading != "Time" and first == "," and is_spaced)
  firing = read(log + row, :celsius) catch refusal {
    expect is_ambiguous and refusal.problems.map(problem => problem.line) == [3]
    return
  }

  expect quoted_at(firing, minute) == ["700°C", "", "900°C", ""] and not is_ambiguous
}

// Commas in a reading.

test "a number's own comma doesn't split it into two readings" {
  (row, number) = each(
    ("19:00, 1,050, 950, -", "1,050"),
    ("19:00, 812,5, 950", "812,5"),
    ("19:00,990,1,150", "1,150"),
  )

  expect complaints("Time, A, B, C, Notes\n18:00, 980, 900, 800\n{row}")
    == ["3: Is “{number}” one reading? If so, write it with no comma. If not, add a space."]
}

test "a cold probe beside a hot one is believed in a spreadsheet's even rows" {
  expect listed("min,A,B\n0,1,250\n5,2,300") == ["0=1 5=2", "0=250 5=300"]
}

fn with_line_4(line: Str) -> Text {
  "Hours, Firebox, Top, Notes\n0, 900, 800\n1, 1100, 1000\n{line}"
}

test "the last section's reading isn't cut in two, to make a note of its end" {
  (line, number) = each(
    ("2, 1200, 1,150?", "1,150?"),
    ("2, 1200, 1290,5 ?", "1290,5 ?"),
    ("2, 1200, 1,150 cone 6 down", "1,150 cone 6 down"),
    ("2, 1200, 1,150°F", "1,150°F"),
    ("2,1200,1,150 cone 6 down", "1,150 cone 6 down"),
  )

  expect complaints(with_line_4(line))
    == ["4: Is “{number}” one reading? If so, write it with no comma. If not, add a space."]
}

test "a set-aside reading can't slip into the notes" {
  (line, stray) =
    each(("2, 1200, , 1100?", "1100?"), ("2, 1200, 1150, 1200?", "1200?"), ("2,1200,812,5?", "5?"))
  expect complaints(with_line_4(line))
    == ["4: “{stray}” comes after the last section. Is there a comma too many?"]
}

test "a note with words may begin or end with a number" {
  (line, top, note) = each(
    ("2, 1200, 1150, 6 logs in", "1150°C", "6 logs in"),
    ("2,1200,1150,6 logs in", "1150°C", "6 logs in"),
    ("2,1200,1150, lit, at last", "1150°C", "lit, at last"),
    ("2, 1200, 1150, about 1200?", "1150°C", "about 1200?"),
    ("2, 1200, 1150?, 6 logs in", "1150°C?", "6 logs in"),
    (`2, 1200, 1150,"6 logs, split"`, "1150°C", "6 logs, split"),
    (`2, ,"1150",6 logs in`, "1150°C", "6 logs in"),
  )

  firing = read(with_line_4(line), :celsius)
  expect quoted_at(firing, 120)[1] == top and firing.notes == [Note { minute: 120, text: note }]
}

// Points that may mark the thousands.

test "a point that may mark the thousands isn't taken for a decimal point" {
  expect complaints("Zeit;A;B\n18:00;980;812,5\n19:00;1.250;900")
    == ["3: Is “1.250” 1250? If so, take out its point. If not, write 1.2500."]
  expect complaints("Minutes;A;B\n990;20;18\n1.080;90;30")
    == ["3: Is “1.080” 1080? If so, take out its point. If not, write 1.0800."]
}

test "one stoker's 18.5 doesn't settle what another meant by 1.250" {
  expect complaints("min;A;B\n0;980;18.5\n5;1.250;900").size == 1
}

test "a data logger's three decimals are still decimals on a cold morning" {
  readings = read("min,A,B\n0,1.250,2.000\n5,20.125,3.500", :celsius).sections[0].curve.readings
  expect readings.map(reading => reading.tenths) == [13, 201]
}

// Numbers with marks of any kind.

test "a set-aside reading's marks are asked about as any reading's are, and it settles no other's" {
  expect complaints("min, A, B, C\n0, 1, 2\n5, 812,5?, 900")[0].starts_with("3: Is “812,5?” one")
  expect complaints("min;A;B\n0;980;20\n5;1.250?;900")[0].starts_with("3: Is “1.250?” 1250?")
  expect complaints("min;A;B\n0;980;20.125?\n5;1.250;900")[0].starts_with("3: Is “1.250” 1250?")
  expect complaints("min;A;B\n0;980;20.125\n5;1.250?;900").is_empty()
}

type KilnTenths = Int where 0 <= it <= 25_000
type Heats = List<KilnTenths> where 1 <= it.size <= 3

fn with_marks(tenths: Int, thousands: Str, decimals: Str) -> Text {
  whole = (tenths / 10).with_commas().replace(",", thousands)
  if tenths % 10 == 0 { whole } else { "{whole}{decimals}{tenths % 10}" }
}

// Between bare commas, readings of 1 and 100 are written just as one of 1,100 is.
fn run_together(cells: [Text]) -> Bool {
  for i in 1..cells.size {
    if cells[i - 1] is "1" | "2" | "3" and cells[i].cut('.').0.size == 3 { return true }
  }

  false
}

test "whatever marks its numbers have, a log is refused or has the values that were meant" (
  heats: Heats,
  is_rounded: Bool,
) {
  (thousands, decimals) = each(("", "."), (",", "."), ("", ","), (".", ","))
  separator = each(", ", ",", ";", "\t")

  // Nothing could tell 812,5 from two readings if no comma has a space after it.
  if separator == "," and decimals == "," { return }
  meant = heats.map(tenths => if is_rounded { tenths / 10 * 10 } else { tenths })
  cells = meant.map(tenths => with_marks(tenths, thousands, decimals))
  text = "min A B C D E F Notes\n0 20 20\n5 {cells.join(" ")}".replace(" ", separator)
  firing = read(text, :celsius) catch _ {
    expect (separator == "," and run_together(cells))
      or cells.any(cell => cell.contains(separator.first_bytes(1)))
      or (thousands == "." and meant.any(tenths => tenths >= 10_000))
    return
  }

  for i, section in firing.sections {
    expect section.curve.first_after(0).map(reading => Int(reading.tenths)) == meant.get(i)
  }
}

test "wherever a number stands, and whatever follows it, it's read whole or its line is refused" (
  tenths: KilnTenths,
) {
  set_time_limit(5m)
  number = each(
    with_marks(tenths, "", "."),
    with_marks(tenths, "", ","),
    with_marks(10_000 + tenths / 20 * 10, ",", "."),
  )

  ending = each("", "?", " ?", "°C", "°C?", "°F", " cone 6 down")
  (separator, note) = (each(", ", ",", ";", "\t"), each("", "6 logs in"))

  // The last of these columns is Notes, where words make a note of any number.
  column = each(0..4)
  is_in_notes = column == 3
  if is_in_notes and ending is "°F" | " cone 6 down" { return }

  // Nothing could tell 812,5 from two cells if no comma has a space after it.
  if separator == "," and number.has(',') and number == with_marks(tenths, "", ",") { return }

  var cells = List<Text>.filled(column, "900") + ["{number}{ending}"]
  if not note.is_empty() { cells += List<Text>.filled(max(2 - column, 0), "-") + [note] }
  opening = "min A B C Notes\n0 20 20\n5 ".replace(" ", separator)
  is_sound = not is_in_notes
    and ending is not "°F" | " cone 6 down"
    and not (separator.starts_with(",") and number.has(','))
  firing = read(opening + cells.join(separator), :celsius) catch refusal {
    expect refusal.problems.map(problem => problem.line) == [3]
    expect not is_sound
    return
  }

  expect is_sound
  quoted = "{number}°C{if ending.ends_with("?") { "?" } else { "" }}"
  expect quoted_at(firing, 5)
    == List<Text>.filled(column, "900°C") + [quoted] + List<Text>.filled(2 - column, "")
}
