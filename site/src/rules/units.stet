// What the heading over a log's times says that a plain number counts.

// Whether a heading such as "Hours", "Time (hr)" or "elapsed_h" says that its numbers are hours.
pub fn names_hours(heading: Str) -> Bool { unit_of(heading) == :hours }

pub type Unit = minutes | hours | other

// The first unit that's named is the one that counts, as in "Minutes after 18h".
pub fn unit_of(heading: Str) -> Unit {
  text = heading.lower_ascii()
  words = text.bytes.split_where(byte => byte is not 'a'..='z').map(word => word.utf8_lossy())
  if words.has("mm") or words.has("hhmm") { return :other }
  unit = words.filter_map(word => unit_named(word)).first() else :other
  names_a_clock = ["24h", "24 h", "24-h", "12h", "12 h", "12-h"].any(name => text.contains(name))
  if unit == :hours and names_a_clock { :other } else { unit }
}

fn unit_named(word: Str) -> Unit? {
  match word {
    "min" | "mins" | "minute" | "minutes" => :minutes
    "h" | "hr" | "hrs" | "hour" | "hours" => :hours
    "ms" | "s" | "sec" | "secs" | "seconds" | "d" | "day" | "days" => :other
    else => none
  }
}
