// Finds the commas and points that could be read in two ways, so that the crew can be asked.

// The first cell that may be only the front of a number, in a row that was split at its commas and
// isn't trimmed yet. `is_ragged` says that the log's rows differ in width, as no spreadsheet's do.
pub fn split_number(cells: [Text], is_ragged: Bool) -> Int? {
  is_spaced = (try cells.get(1)).starts_with(" ")
  for column in 1..cells.size - 1 {
    (front, figures_after) = (cells[column].trim(), leading_figures(cells[column + 1]))
    lacks_space = is_spaced and front.to_int() is not none and figures_after > 0
    if lacks_space or (is_ragged and front is "1" | "2" | "3" and figures_after == 3) {
      return column
    }
  }

  none
}

// What a number such as 1.250 would be if its point marked the thousands, unless that's too large.
pub fn as_thousands(number: Str, largest: Int) -> Int? {
  (before, some(after)) = number.cut('.') else return none
  if before.is_empty() or before.starts_with("0") or leading_figures(after) != 3 { return none }
  value = try "{before}{after.first_bytes(3)}".parse_digits(10)
  if value <= largest { value } else { none }
}

// Whether this is a number such as 20.125, whose three or more figures can only be decimals.
pub fn has_long_decimals(number: Str, largest: Int) -> Bool {
  leading_figures(number.cut('.').1 else "") >= 3 and as_thousands(number, largest) is none
}

fn leading_figures(text: Str) -> Int {
  text.bytes.find_where(byte => not byte.is_digit()) else text.size
}
