// Reads a pasted log. It's taken whole or not at all, so that no reading is dropped unnoticed.
import csv

import ./clock { is_time }
import ./comments { title_of, without_comments }
import ./curve { Minute, Reading, most_degrees }
import ./firing { Firing, LogLine, Note, Scale, Section }
import ./marks
import ./numerals { value_of }
import ./temperature { is_read_from, read_reading }
import ./units { names_hours, unit_of }
import ./written_times { minute_meant }

part proofs/notebook

// These limits keep the dragon legible and the page quick.
const most_sections = 12
const most_days = 31
const most_readings = 50_000

// What people write where nobody took a reading.
const blanks = ["", "-", "--", "–", "—", "?", "n/a"]

pub data Problem { line: Size, message: Text }
pub data Unreadable { problems: List<Problem> }

// A row has a `doubt` if it may not have been split into cells as the crew meant it.
data Row { line: Size, cells: List<Text>, doubt: Text? = none } where not cells.is_empty()

fn Row.problem(self, message: Str) -> Problem { Problem { line: @line, message } }

fn Row.is_blank(self) -> Bool { @cells.all(cell => cell.is_blank()) }

fn only(problem: Problem) -> Unreadable { Unreadable { problems: [problem] } }

pub fn read(text: Str, scale: Scale) -> Firing fails Unreadable {
  claim if succeeds {
    result.scale == scale and is_faithful(result.sections, split_rows(lines_of(text)))
  }

  claim if succeeds { guesses_no_unit(split_rows(lines_of(text))) }
  claim if succeeds {
    rows = split_rows(lines_of(text))
    lists_rows(result.lines, rows, result.sections.size, rows.size)
  }

  lines = lines_of(text)
  read_rows(split_rows(lines), title_of(lines), scale)
}

// Each section is named by its column's heading. It has a reading for every cell of that column
// that isn't blank, at the minute that the cell's row begins with, and it has no others.
spec fn is_faithful(sections: [Section], rows: [Row]) -> Bool {
  rows.size > 0
    and leaves_only_notes(rows[0], sections.size)
    and (every i, section in sections {
      rows[0].cells.get(i + 1) == section.name and holds_column(section, rows, i + 1, rows.size)
    })
}

spec fn leaves_only_notes(header: Row, section_count: Size) -> Bool {
  every column in section_count + 1..header.cells.size {
    header.cells[column].lower_ascii() is "" | "note" | "notes" | "comments" | "remarks"
  }
}

spec fn holds_column(section: Section, rows: [Row], column: Int, row_count: Int) -> Bool {
  require row_count <= rows.size

  (every row in 1..row_count {
    if is_filled(rows[row], column) {
      any reading in section.logged() { is_from(reading, rows, row, column) }
    }
  })
    and (every reading in section.logged() {
      any row in 1..row_count { is_from(reading, rows, row, column) }
    })
}

spec fn is_filled(row: Row, column: Int) -> Bool {
  row.cells.get(column) is some(cell)
    and cell.lower_ascii() is not "" | "-" | "--" | "–" | "—" | "?" | "n/a"
}

spec fn is_from(reading: Reading, rows: [Row], row: Int, column: Int) -> Bool {
  require 1 <= row < rows.size

  rows[row].cells.get(column) is some(cell)
    and is_read_from(reading, cell)
    and minute_of(rows, row) == reading.minute
}

// A row's time is read in the light of the row above. The first row has the headings.
spec fn minute_of(rows: [Row], row: Int) -> Int? {
  require row < rows.size

  if row <= 0 { return none }
  minute_meant(rows[row].cells[0], minute_of(rows, row - 1), names_hours(rows[0].cells[0]))
}

// There's a line for each row below the headings, in the log's own order.
spec fn lists_rows(lines: [LogLine], rows: [Row], section_count: Size, row_count: Int) -> Bool {
  require row_count <= rows.size

  lines.size == row_count - 1
    and (every i, line in lines {
      is_line_of(line, rows[i + 1], section_count) and minute_of(rows, i + 1) == line.minute
    })
}

spec fn is_line_of(line: LogLine, row: Row, section_count: Size) -> Bool {
  line.number == row.line
    and line.written == row.cells[0]
    and line.has_readings == (any column in 1..=section_count { is_filled(row, column) })
}

// A time is a plain number only under a heading that says what it counts.
spec fn guesses_no_unit(rows: [Row]) -> Bool {
  every row in 1..rows.size {
    if value_of(rows[row].cells[0], 1) is not none {
      unit_of(rows[0].cells[0]) is :minutes | :hours
    }
  }
}

fn read_rows(rows: [Row], title: Str, scale: Scale) -> Firing fails Unreadable {
  claim if succeeds { result.scale == scale and is_faithful(result.sections, rows) }
  claim if succeeds { guesses_no_unit(rows) }
  claim if succeeds {
    lists_rows(result.lines, rows, result.sections.size, rows.size)
  }

  header = rows.first() else fail only(Problem { line: 1, message: "There's no log here yet." })
  var draft = Draft(header, scale) catch problem { fail only(problem) }
  check_unit(rows) catch problem { fail only(problem) }
  var problems = List<Problem>()
  for i in 1..rows.size {
    invariant if problems.is_empty() { draft.has_read(rows, i) }

    spec before = draft
    draft.add_row(rows[i]) catch problem { problems.push(problem) }
    prove if problems.is_empty() { draft.has_read(rows, i + 1) } by {
      reads_on(before, draft, rows, i)
    }
  }

  if not problems.is_empty() { fail Unreadable { problems } }
  firing = draft.finish(header, title) catch problem { fail only(problem) }

  var doubts = doubtful_points(rows[1..], 1, firing.sections.size, most_degrees)
  if firing.style == :minutes {
    doubts += doubtful_points(rows[1..], 0, 1, most_days * clock.minutes_a_day)
  }

  if not doubts.is_empty() { fail Unreadable { problems: doubts } }
  firing
}

// With no unit, 1845 could be a count or a time of day. The whole column has to be mended, so only
// its first such line is named.
fn check_unit(rows: [Row]) fails Problem {
  require not rows.is_empty()
  claim succeeds == guesses_no_unit(rows)

  if unit_of(rows[0].cells[0]) != :other { return }
  row = rows[1..].first_where(row => numerals.is_number(row.cells[0])) else return
  fail row.problem(
    "“{row.cells[0]}” is a plain number. Head the column Minutes or Hours if it counts those, or write clock times such as 18:45."
  )
}

// The point in 1.250 marks decimals only if another number in these columns has as many. One that's
// set aside settles nothing.
fn doubtful_points(rows: [Row], first_column: Int, columns: Int, largest: Int) -> List<Problem> {
  var doubts = List<Problem>()
  for row in rows {
    cells = row.cells[first_column..].first_items(columns)
    if cells.any(cell => not cell.ends_with("?") and marks.has_long_decimals(cell, largest)) {
      return []
    }

    for cell in cells {
      whole = marks.as_thousands(cell, largest) else continue
      longer = (F64(whole) / 1000.0).to_fixed(4)
      doubts.push(
        row.problem("Is “{cell}” {whole}? If so, take out its point. If not, write {longer}.")
      )
      break
    }
  }

  doubts
}

fn lines_of(text: Str) -> List<Text> {
  // Some programs end a line with two CRs and an LF, and an old Mac with a CR alone.
  plain = text.replace("\r\r\n", "\n").replace("\r\n", "\n").replace("\r", "\n")
  plain.lines().map(line => "{line}")
}

fn split_rows(lines: [Text]) -> List<Row> fails Unreadable {
  uncommented = without_comments(lines)
  text = uncommented.join("\n")
  separator = csv.guess_separator(text)
  repaired = csv.repair(text, separator, csv.Leniency { quotes: :allow_bare })
  var reader = csv.reader(repaired, separator), rows = List<Row>()
  loop {
    has_row = reader.next() catch error {
      fail only(Problem { line: error.line, message: "{error.kind.message()}" })
    }

    if not has_row { break }
    row = Row { line: reader.line, cells: reader.row }
    if not row.is_blank() and row.cells.any(cell => hides_readings(cell, separator)) {
      fail only(
        row.problem("A quote mark here runs on over the readings below. Close it, or take it out.")
      )
    }

    rows.push(row)
  }

  header = rows.first_where(row => not row.is_blank()) else return []
  (names, has_notes) = names_in(trimmed(header.cells))
  is_ragged = rows.any(row => not row.is_blank() and row.cells.size != header.cells.size)
  layout = marks.Layout { separator, section_count: names.size, has_notes, is_ragged }
  rows.filter_map(row => {
    cells = marks.as_written(row.cells, uncommented[row.line - 1..], separator)
    doubt = if row.line > header.line { layout.doubt_in(cells) } else { none }

    // A row of nothing but ditto marks only looks blank.
    if row.is_blank() and doubt is none { return none }
    Row { line: row.line, cells: trimmed(row.cells), doubt }
  })
}

fn trimmed(cells: [Text]) -> List<Text> { cells.map(cell => "{cell.trim()}") }

// The sections that the headings name, and whether a column of notes follows them.
fn names_in(headings: [Text]) -> (List<Text>, Bool) {
  var names = headings[1..].list()
  while names.last() == "" { _ = names.pop() }
  has_notes = (names.last() else "").lower_ascii() is "note" | "notes" | "comments" | "remarks"
  if has_notes { _ = names.pop() }
  (names, has_notes)
}

// A quoted cell may have several lines, so two ditto marks would make a note of all between them.
fn hides_readings(cell: Str, separator: csv.Separator) -> Bool {
  (_, some(later_lines)) = cell.cut('\n') else return false

  // A mark that begins a later row's cell was never meant to close this one.
  last_cells = (cell.cut_last('\n').1 else "").split(separator).list()
  ends_in_row = last_cells.size > 2
  if ends_in_row and last_cells[last_cells.size - 1].is_blank() { return true }

  // A note may well ask "18:30, 700?", so that's only a reading if the quote runs on to a row.
  later_lines.lines().any(line => {
    (first, some(rest)) = line.cut(separator) else return false
    is_time(first) and rest.split(separator).any(part => Scale.all.any(scale => {
      read_reading(part, 0, scale) is some(reading) and (ends_in_row or not reading.is_set_aside)
    }))
  })
}

// A firing that's partly read. `span` has the earliest and the latest time so far.
type Draft {
  scale: Scale,
  times: clock.Reader,
  sections: List<Section>,
  has_notes: Bool,
  notes: Map<Int, List<Text>> = Map(),
  lines: List<LogLine> = [],
  span: (Int, Int)? = none,
}

fn Draft.new(header: Row, scale: Scale) -> Draft fails Problem {
  claim if succeeds { result.scale == scale and result.is_fresh(header) }

  if is_time(header.cells[0]) {
    fail header.problem("The first line has to name the columns, as in: Time, Firebox, Chamber 1")
  }

  (names, has_notes) = names_in(header.cells)
  if not (2 <= names.size <= most_sections) {
    fail header.problem(
      "After the time, name 2 to {most_sections} sections, with commas or tabs between them."
    )
  }

  if names.has("") or Set.of(names).size < names.size {
    fail header.problem("Each section needs a name of its own.")
  }

  other_scale = if scale == :celsius { Scale.fahrenheit } else { Scale.celsius }
  if names.first_where(name => name.contains(other_scale.symbol)) is some(name) {
    fail header.problem("“{name}” isn't in {scale.symbol}. Choose the log's own scale below.")
  }

  prove leaves_only_notes(header, names.size)
  sections = names.map(name => Section(name))
  Draft { scale, times: clock.Reader(names_hours(header.cells[0])), sections, has_notes }
}

fn Draft.add_row(edit self, row: Row) fails Problem {
  claim @scale == old @scale
  claim if succeeds { @follows(old self, row) }

  minute = @times.read(row.cells[0]) catch error {
    fail row.problem("“{row.cells[0]}” {error.message}")
  }

  (start, end) = @span else (minute, minute)
  if max(end, minute) - min(start, minute) > most_days * clock.minutes_a_day {
    fail row.problem("“{row.cells[0]}” would make the firing longer than {most_days} days.")
  }

  if row.doubt is some(doubt) { fail row.problem(doubt) }

  @span = (min(start, minute), max(end, minute))
  count = min(row.cells.size - 1, @sections.size)
  for i in 0..count { add_cell(edit @sections[i], row, i + 1, minute, @scale) }

  has_readings = row.cells[1..1 + count].any(cell => not blanks.has(cell.lower_ascii()))
  @lines.push(LogLine { number: row.line, written: row.cells[0], minute, has_readings })
  @add_note(row, minute, row.cells[1 + count..].filter(cell => not cell.is_empty()))
}

fn add_cell(edit section: Section, row: Row, column: Int, minute: Minute, scale: Scale)
    fails Problem {
  claim if succeeds { took_cell(section, old section, row, column, minute) }

  cell = row.cells[column]
  if blanks.has(cell.lower_ascii()) { return }
  reading = read_reading(cell, minute, scale)
    else fail row.problem("“{cell}” isn't a kiln temperature in {scale.symbol}.")
  if not section.add(reading) {
    fail row.problem("{section.name} already has a reading at this minute.")
  }
}

// A note's own commas may have split it into several cells. One that begins with a bare number is
// more likely a reading that a stray comma has pushed out of its column.
fn Draft.add_note(edit self, row: Row, minute: Minute, cells: [Text]) fails Problem {
  if cells.is_empty() { return }
  first = cells.first_where(cell => not blanks.has(cell.lower_ascii())) else cells[0]
  if not @has_notes or read_reading(first, minute, @scale) is not none {
    fail row.problem("“{first}” comes after the last section. Is there a comma too many?")
  }

  @notes.get_or_insert(minute, []).push(cells.join(", "))
}

fn Draft.finish(self, header: Row, title: Str) -> Firing fails Problem {
  count = @sections.sum(section => section.curve.readings.size + section.set_aside.readings.size)
  if count > most_readings {
    fail header.problem("The page can replay up to {most_readings.with_commas()} readings.")
  }

  (start, end) = @span else (0, 0)
  if count == 0 or start >= end {
    fail header.problem("Below this line, add readings from at least two different times.")
  }

  style = @times.style else panic("a log with readings has times")
  notes = @notes
    .map((minute, texts) => Note { minute, text: texts.join("; ") })
    .sorted_by(note => note.minute)
  Firing { title, scale: @scale, style, sections: @sections, notes, lines: @lines, start, end }
}
