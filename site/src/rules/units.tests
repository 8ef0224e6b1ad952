import ./clock
import ./helpers { Wait, complaints, listed }
import ./notebook { read }

expect ["Time(hours)", "elapsed_h", "Hr."].all(heading => names_hours(heading))
expect not names_hours("Minutes since lighting")

test "minutes aren't counted as hours because their heading names the hour of lighting" {
  expect listed("Minutes after 18h,A,B\n0,1,2\n30,3,4") == ["0=1 30=3", "0=2 30=4"]
}

test "however a heading gives its unit, a log is refused or lasts as long as it really did" {
  (unit, six_hours) = each(
    ("s", "21600"),
    ("sec", "21600"),
    ("Seconds", "21600"),
    ("min", "360"),
    ("Minutes", "360"),
    ("h", "6"),
    ("HRS", "6"),
    ("hours", "6"),
    ("d", "0.25"),
    ("Days", "0.25"),
    ("24h", "600"),
    ("24-hour", "600"),
    ("hhmm", "600"),
    ("h mm", "600"),
  )
  heading = each("U", "Time (U)", "elapsed_U", "U after 18h", "U from day 1").replace("U", unit)
  firing = read("{heading},A,B\n0,1,2\n{six_hours},3,4", :celsius) catch _ {
    expect six_hours is not "360" | "6"
    return
  }

  expect firing.length() == 360
}

test "a time that gives its own units is read under any heading" {
  heading = each("Time (24h)", "Day and time", "Time (h:mm:ss)")
  expect read("{heading},A,B\n0:00,1,2\n6:00,3,4", :celsius).length() == 360
}

test "a log of plain numbers is accepted just if its heading names minutes or hours" (
  start: u16,
  wait: Wait,
) {
  (heading, minutes_each) = each(
    ("Minutes", some(1)),
    ("Time (min)", some(1)),
    ("Hours", some(60)),
    ("Time", none),
    ("", none),
    ("Minuten", none),
    ("Timing", none),
  )
  text = "{heading},A,B\n{start},10,20\n{Int(start) + wait},30,40"
  length: Int? = some(read(text, :celsius).length()) catch _ { none }
  expect length == minutes_each.map(minutes => minutes * wait)
}

fn asks_for_a_unit(line: Int, time: Str) -> Text {
  "{line}: “{time}” is a plain number. Head the column Minutes or Hours if it counts those, or write clock times such as 18:45."
}

test "seconds, days and times of day aren't counted as minutes or hours" {
  heading = each("Seconds", "Days", "Time (24h)")
  expect complaints("{heading},A,B\n1800,1,2\n1845,3,4") == [asks_for_a_unit(2, "1800")]
}

test "clock times with no colon aren't read as minutes" {
  (heading, ending) = each(("Time", "00"), ("Stunden", "00"), ("", "00"), ("Time", ".00"))
  var text = "{heading},Firebox,Top"
  for i in 0..9 {
    text.add("\n{14 + i}{ending},{20 + 100 * i},{20 + 100 * max(i - 1, 0)}")
  }

  expect complaints(text) == [asks_for_a_unit(2, "14{ending}")]
}

expect complaints("ms,A,B\n1799400000000,1,2\n1799400060000,3,4")
  == [asks_for_a_unit(2, "1799400000000")]

// Ways to write a time of day that leave it a plain number, as in 930, 0930, 9.30 and 09.
fn without_colon(minute: Int, way: u8) -> Text {
  (hour, past) = (minute % 1440 / 60, (minute % 60).zero_pad(2))
  endings: List<Text> = [past, ".{past}", ""]
  "{hour.zero_pad(1 + way % 2)}{endings[way % 3]}"
}

test "with no unit above them, plain numbers get one message, and clock times need none" (
  rounds: List<(Wait, u8?)>,
) {
  heading = each("Time", "", "t", "Stunden", "Elapsed", "Seconds", "Days", "Time (24h)")
  separator = each(",", "\t", ";")
  var text = "# Title\n{heading},A,B", minute = 0, expected = List<Text>()
  for i, (wait, way) in rounds.first_items(20) + [(60, none), (60, none)] {
    minute += wait
    time = way.map(n => without_colon(minute, n)) else clock.Style.day_number.format(minute)
    text.add("\n{time},10,20")
    if way is not none and expected.is_empty() { expected.push(asks_for_a_unit(i + 3, time)) }
  }

  expect complaints(text.replace(",", separator)) == expected
}
