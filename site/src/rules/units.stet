// What the heading over a log's times says that a plain number counts.
import ./numerals
import ./problems { Unreadable }
import ./rows { Row }
import ./written_logs { guesses_no_unit }

// With no unit, 1845 could be a count or a time of day. The whole column has to be mended, so only
// its first such line is named.
pub fn check_unit(rows: [Row]) fails Unreadable {
  require not rows.is_empty()
  claim succeeds == guesses_no_unit(rows)

  if unit_of(rows[0].cells[0]) != :other { return }
  row = rows[1..].first_where(row => numerals.is_number(row.cells[0])) else return
  fail row.refusal(
    "“{row.cells[0]}” is a plain number. Head the column Minutes or Hours if it counts those, or write clock times such as 18:45."
  )
}

// Whether a heading such as "Hours", "Time (hr)" or "elapsed_h" says that its numbers are hours.
pub fn names_hours(heading: Str) -> Bool { unit_of(heading) == :hours }

pub type Unit = minutes | hours | other

// The first unit that's named is the one that counts, as in "Minutes after 18h".
pub fn unit_of(heading: Str) -> Unit {
  text = heading.lower_ascii()
  words = text.bytes.split_where(byte => byte is not 'a'..='z').map(word => word.utf8_lossy())
  if words.has("mm") or words.has("hhmm") { return :other }
  unit = words.filter_map(word => unit_named(word)).first() else :other
  names_a_clock = ["24h", "24 h", "24-h", "12h", "12 h", "12-h"].any(name => text.contains(name))
  if unit == :hours and names_a_clock { :other } else { unit }
}

fn unit_named(word: Str) -> Unit? {
  match word {
    "min" | "mins" | "minute" | "minutes" => :minutes
    "h" | "hr" | "hrs" | "hour" | "hours" => :hours
    "ms" | "s" | "sec" | "secs" | "seconds" | "d" | "day" | "days" => :other
    else => none
  }
}
