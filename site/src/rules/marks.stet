// Refuses the quote marks, commas and points that could be read in two ways, and asks the crew
// which they meant. notebook.stet says when each of the three checks is made.
import csv

import ./clock { is_time }
import ./curve { most_degrees }
import ./draft { most_days }
import ./firing { Firing, Scale }
import ./headings { Headings }
import ./numerals
import ./problems { Problem, Unreadable }
import ./rows { RawCell, Row }
import ./temperature { read_reading }

// Refuses a row whose quote mark runs on over the rows below.
pub fn check_quotes(row: Row, separator: csv.Separator) fails Unreadable {
  if not row.is_blank() and row.raw.any(cell => hides_readings(cell.text, separator)) {
    fail row.refusal("A quote mark here runs on over the readings below. Close it, or take it out.")
  }
}

// A quoted cell may have several lines, so two ditto marks would make a note of all between them.
fn hides_readings(cell: Str, separator: csv.Separator) -> Bool {
  (_, some(later_lines)) = cell.cut('\n') else return false

  // A mark that begins a later row's cell was never meant to close this one.
  last_cells = (cell.cut_last('\n').1 else "").split(separator).list()
  ends_in_row = last_cells.size > 2
  if ends_in_row and last_cells[last_cells.size - 1].is_blank() { return true }

  // A note may well ask "18:30, 700?", so that's only a reading if the quote runs on to a row.
  later_lines.lines().any(line => {
    (first, some(rest)) = line.cut(separator) else return false
    is_time(first) and rest.split(separator).any(part => Scale.all.any(scale => {
      read_reading(part, 0, scale) is some(reading) and (ends_in_row or not reading.is_set_aside)
    }))
  })
}

// How a whole log is set out. `is_ragged` says that its rows differ in width, as no spreadsheet's
// do.
pub type Layout { separator: csv.Separator, section_count: Size, has_notes: Bool, is_ragged: Bool }

pub fn Layout.new(headings: Headings, rows: [Row], separator: csv.Separator) -> Layout {
  is_ragged = rows.any(row => not row.is_blank() and row.cells.size != headings.row.cells.size)
  Layout { separator, section_count: headings.names.size, has_notes: headings.has_notes, is_ragged }
}

// Refuses a row that may not have been split into cells as the crew meant it.
pub fn check_cells(row: Row, layout: Layout) fails Unreadable {
  if has_ditto_marks(row, layout) {
    fail row.refusal(
      "There's a tab between two quote marks. If they're ditto marks, write the figures in their place."
    )
  }

  if layout.separator != ',' { return }
  count = layout.section_count
  if split_time(row.raw.first_items(1 + count)) is some(time) {
    fail row.refusal(
      "Is “{time}” one time? If so, write it with no comma, as in 2.5 or 1020. If not, add a space after the comma."
    )
  }

  // The last reading may run on into the notes, unless a quote mark parts them.
  may_run_on = layout.has_notes
    and row.raw.size > count + 1
    and row.raw[count..count + 2].all(cell => not cell.is_quoted)
  width = 1 + count + (if may_run_on { 1 } else { 0 })
  if split_reading(row.raw.first_items(width), layout.is_ragged) is some(number) {
    fail row.refusal(
      "Is “{number}” one reading? If so, write it with no comma. If not, add a space."
    )
  }
}

// Two ditto marks make one cell of the tabs between them, which moves the readings that follow.
pub fn has_ditto_marks(row: Row, layout: Layout) -> Bool {
  row.raw.first_items(1 + layout.section_count).any(cell => cell.is_quoted and cell.text.has('\t'))
}

// The time and the next cell, if they may be one number. A space after a later comma is all that
// shows it.
fn split_time(time_and_sections: [RawCell]) -> Text? {
  [time, next, ..] = time_and_sections else return none
  is_split = numerals.is_number(time.text.trim())
    and not next.is_quoted
    and leading_figures(next.text) > 0
    and time_and_sections[2..].any(cell => not cell.is_quoted and cell.text.starts_with(" "))
  if is_split { "{time.text.trim()},{next.text.trim()}" } else { none }
}

// The first two cells that may be one reading, which its own comma has split.
fn split_reading(cells: [RawCell], is_ragged: Bool) -> Text? {
  is_spaced = (try cells.get(1)).text.starts_with(" ")
  for column in 1..cells.size - 1 {
    (front, rest) = (cells[column].text.trim(), cells[column + 1].text[..])
    figures_after = leading_figures(rest)
    lacks_space = is_spaced and front.to_int() is not none and figures_after > 0
    if lacks_space or (is_ragged and front is "1" | "2" | "3" and figures_after == 3) {
      return "{front},{rest.trim()}"
    }
  }

  none
}

// Refuses each row with a point that may mark the thousands, among the readings and then the times.
// `rows` are those below the headings, from which `firing` was read.
pub fn check_points(rows: [Row], firing: Firing) fails Unreadable {
  var problems = unsettled_points(rows, 1, firing.sections.size, most_degrees)
  if firing.style == :minutes {
    problems += unsettled_points(rows, 0, 1, most_days * clock.minutes_a_day)
  }

  if not problems.is_empty() { fail Unreadable { problems } }
}

// The point in 1.250 marks decimals only if another number in these columns has as many. One that's
// set aside settles nothing.
fn unsettled_points(rows: [Row], first_column: Int, columns: Int, largest: Int) -> List<Problem> {
  var problems = List<Problem>()
  for row in rows {
    cells = row.cells[first_column..].first_items(columns)
    if cells.any(cell => not cell.ends_with("?") and has_long_decimals(cell, largest)) { return [] }

    for cell in cells {
      whole = as_thousands(cell, largest) else continue
      longer = (F64(whole) / 1000.0).to_fixed(4)
      message = "Is “{cell}” {whole}? If so, take out its point. If not, write {longer}."
      problems.push(Problem { line: row.line, message })
      break
    }
  }

  problems
}

// What a number such as 1.250 would be if its point marked the thousands, unless that's too large.
fn as_thousands(number: Str, largest: Int) -> Int? {
  (before, some(after)) = number.cut('.') else return none
  if before.is_empty() or before.starts_with("0") or leading_figures(after) != 3 { return none }
  value = try "{before}{after.first_bytes(3)}".parse_digits(10)
  if value <= largest { value } else { none }
}

// Whether this is a number such as 20.125, whose three or more figures can only be decimals.
fn has_long_decimals(number: Str, largest: Int) -> Bool {
  leading_figures(number.cut('.').1 else "") >= 3 and as_thousands(number, largest) is none
}

fn leading_figures(text: Str) -> Int {
  text.bytes.find_where(byte => not byte.is_digit()) else text.size
}
