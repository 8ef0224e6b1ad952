// Finds the commas, points and quote marks that could be read in two ways, so that the crew can be
// asked.
import csv

import ./numerals

// A cell that isn't trimmed yet.
pub data Cell { text: Text, is_quoted: Bool }

// The CSV reader doesn't say which cells were quoted, so this finds each one in the log's lines,
// starting from the row's own.
pub fn as_written(row: [Text], lines: [Text], separator: csv.Separator) -> List<Cell> {
  line_count = 1 + row.sum(text => text.bytes.count(byte => byte == '\n'))
  written = lines[..line_count].join("\n")
  parts = written.split(separator).list()
  var cells = List<Cell>(), part = 0
  for text in row {
    cells.push(Cell { text, is_quoted: parts[part].starts_with("\"") })
    part += 1 + text.bytes.count(byte => byte == separator)
  }

  cells
}

// `is_ragged` says that the log's rows differ in width, as no spreadsheet's do.
pub data Layout { separator: csv.Separator, section_count: Size, has_notes: Bool, is_ragged: Bool }

// What to ask the crew, if a row may not have been split as they meant it.
pub fn Layout.doubt_in(self, cells: [Cell]) -> Text? {
  // Two ditto marks make one cell of the tabs between them, which moves the readings that follow.
  time_and_sections = cells.first_items(1 + @section_count)
  if time_and_sections.any(cell => cell.is_quoted and cell.text.has('\t')) {
    return "There's a tab between two quote marks. If they're ditto marks, write the figures in their place."
  }

  if @separator != ',' { return none }
  if split_time(time_and_sections) is some(time) {
    return "Is “{time}” one time? If so, write it with no comma, as in 2.5 or 1020. If not, add a space after the comma."
  }

  // The last reading may run on into the notes, unless a quote mark parts them.
  may_run_on = @has_notes
    and cells.size > @section_count + 1
    and cells[@section_count..@section_count + 2].all(cell => not cell.is_quoted)
  width = 1 + @section_count + (if may_run_on { 1 } else { 0 })
  number = try split_reading(cells.first_items(width), @is_ragged)
  "Is “{number}” one reading? If so, write it with no comma. If not, add a space."
}

// The time and the next cell, if they may be one number. A space after a later comma is all that
// shows it.
fn split_time(time_and_sections: [Cell]) -> Text? {
  [time, next, ..] = time_and_sections else return none
  is_split = numerals.is_number(time.text.trim())
    and not next.is_quoted
    and leading_figures(next.text) > 0
    and time_and_sections[2..].any(cell => not cell.is_quoted and cell.text.starts_with(" "))
  if is_split { "{time.text.trim()},{next.text.trim()}" } else { none }
}

// The first two cells that may be one reading, which its own comma has split.
fn split_reading(cells: [Cell], is_ragged: Bool) -> Text? {
  is_spaced = (try cells.get(1)).text.starts_with(" ")
  for column in 1..cells.size - 1 {
    (front, rest) = (cells[column].text.trim(), cells[column + 1].text[..])
    figures_after = leading_figures(rest)
    lacks_space = is_spaced and front.to_int() is not none and figures_after > 0
    if lacks_space or (is_ragged and front is "1" | "2" | "3" and figures_after == 3) {
      return "{front},{rest.trim()}"
    }
  }

  none
}

// What a number such as 1.250 would be if its point marked the thousands, unless that's too large.
pub fn as_thousands(number: Str, largest: Int) -> Int? {
  (before, some(after)) = number.cut('.') else return none
  if before.is_empty() or before.starts_with("0") or leading_figures(after) != 3 { return none }
  value = try "{before}{after.first_bytes(3)}".parse_digits(10)
  if value <= largest { value } else { none }
}

// Whether this is a number such as 20.125, whose three or more figures can only be decimals.
pub fn has_long_decimals(number: Str, largest: Int) -> Bool {
  leading_figures(number.cut('.').1 else "") >= 3 and as_thousands(number, largest) is none
}

fn leading_figures(text: Str) -> Int {
  text.bytes.find_where(byte => not byte.is_digit()) else text.size
}
