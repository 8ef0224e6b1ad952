import ./clock
import ./curve { Reading }
import ./helpers { Wait, asks_about_a_time, complaints }

// Whole logs, sound or spoiled.

type Degrees = Int where -99 <= it <= 3499

// One round of the kiln, and how the crew wrote its time.
data Round { wait: Wait, names_day: Bool, is_twelve_hour: Bool, low: Degrees?, high: Degrees? }
type Rounds = List<Round> where it.size <= 25

// A time as a crew might write it, counted from a midnight that was a Friday, or 2028-02-28.
fn handwritten(minute: Int, style: clock.Style, round: Round) -> Text {
  (day, hour, past) = (minute / 1440, minute % 1440 / 60, (minute % 60).zero_pad(2))
  half = if hour < 12 { "AM" } else { "pm" }
  time = if round.is_twelve_hour { "{(hour + 11) % 12 + 1}:{past} {half}" } else { "{hour}:{past}" }
  match style {
    :minutes => "{minute}"
    :hours => (F64(minute) / 60.0).to_fixed(2)
    _ if not round.names_day => time
    :day_number => "Day {day + 1} {time}"
    :weekday => "{["Fri", "sat", "Sunday", "MON", "Tues", "Wed", "Thurs"][day % 7]} {time}"
    :date if day < 2 => "2028-02-{28 + day} {time}"
    :date => "2028-03-{(day - 1).zero_pad(2)} {time}"
  }
}

test "a log in any style is accepted, and has just the readings that were written" (
  rounds: Rounds,
  style: clock.Style,
) {
  (separator, mark, line_end) =
    each((", ", ".", "\n"), ("\t", ",", "\r\n"), (";", ",", "\n# Aside\n\n"))
  heading = match style {
    :minutes => "Minutes"
    :hours => "Hours"
    else => "Time"
  }

  origin = match style {
    :weekday => 4 * 1440
    :date => 21_242 * 1440
    else => 0
  }

  opening = Round { wait: 30, names_day: true, is_twelve_hour: false, low: 20, high: 18 }
  var text = [heading, "Low", "High"].join(separator), minute = 0
  var expected = List.filled(2, List<Reading>())
  for round in List.filled(2, opening) + rounds {
    minute += round.wait
    text.add("{line_end}{handwritten(minute, style, round)}")
    for i, temperature in [round.low, round.high] {
      text.add(separator)
      degrees = temperature else continue
      (written, tenths) = ("{degrees}{mark}50", degrees * 10 + (if degrees < 0 { -5 } else { 5 }))
      text.add(written)
      expected[i].push(Reading { minute: origin + minute, tenths, written })
    }
  }

  firing = read(text, :celsius)
  expect firing.sections.map(section => section.curve.readings) == expected
  expect (firing.style, firing.start, firing.end) == (style, origin + 30, origin + minute)
}

// What may stand where a time should be, and what may be written beside the readings.
const spoiled_times = ["9h", "", "###", "#DIV/0!", "#N/A", "#¡VALOR!", "#ЗНАЧ!", "#GETTING_DATA"]
const odd_notes = ["", "Stoked", "\"", "#2 damper", "Ash 2\" deep"]

data Line { spoiled_by: u8?, note: u8 }
type Lines = List<Line> where it.size <= 4

test "however its lines are spoiled, a log is refused or has all of their readings" (lines: Lines) {
  (separator, line_end) = (each(",", "\t", ";", "|"), each("\n", "\r\n", "\r"))
  var rows: List<Text> = ["min,A,B,Notes", "0,1,2", "1,1,2"], is_sound = true
  for i, line in lines {
    time = line.spoiled_by.map(n => "{spoiled_times[n % spoiled_times.size]}") else "{i + 2}"
    note = odd_notes[line.note % odd_notes.size]
    rows.push("{time},30,40,{note}")
    if line.spoiled_by is not none or note == "\"" { is_sound = false }
  }

  firing = read(rows.join(line_end).replace(",", separator), :celsius) catch _ {
    expect not is_sound
    return
  }

  expect firing.sections.all(section => section.curve.readings.size == lines.size + 2)
}

// The order of the refusals.

test "a quote mark that runs on comes before any other fault, even one above it" {
  expect complaints("Minutes,A,B,Notes\n0,hot,20\n5,30,40,\"\n9,50,60,\"\n12,70,80")
    == ["3: A quote mark here runs on over the readings below. Close it, or take it out."]
}

test "a quote mark that runs on comes before one below it that's never closed" {
  expect complaints("min,A,B,Notes\n5,30,40,\"\n9,50,60,\"\n12,70,80,\"")
    == ["2: A quote mark here runs on over the readings below. Close it, or take it out."]
}

test "every line that can't be read is reported by its number" {
  expect complaints("# Title\nmin,A,B\n0,1,2\n\n5,hot,2\n0,,3\n9,1,2,3\n10,9500\n11,70°F") == [
    "5: “hot” isn't a kiln temperature in °C.",
    "6: B already has a reading at this minute.",
    "7: “3” comes after the last section. Is there a comma too many?",
    "8: “9500” isn't a kiln temperature in °C.",
    "9: “70°F” isn't a kiln temperature in °C.",
  ]
}

test "each line is refused for its first fault, and its time comes before its commas" {
  log = "Hours, A, B, C\n0, 100, 50, 20\nsoon, 1,050, 900\n2,5, 350, 300\n3, 1,050, 900"
  expect complaints(log) == [
    "3: “soon” isn't a time. Try 18:30, Fri 18:30, Day 2 18:30 or 2027-05-14 18:30.",
    asks_about_a_time(4, "2,5"),
    "5: Is “1,050” one reading? If so, write it with no comma. If not, add a space.",
  ]
}

test "a point is asked about only once every line can be read" {
  log = "Minutes;A;B\n0;980;20\n5;1.250;900\n9;hot;900"
  expect complaints(log) == ["4: “hot” isn't a kiln temperature in °C."]
  expect complaints(log.replace("hot", "990"))
    == ["3: Is “1.250” 1250? If so, take out its point. If not, write 1.2500."]
}
