// Reads a pasted log. It's taken whole or not at all, so that no reading is dropped unnoticed.
import ./clock
import ./comments { title_of, without_comments }
import ./curve { Minute, Reading }
import ./firing { Firing, LogLine, Note, Scale, Section }
import ./headings { Headings }
import ./marks
import ./numerals { value_of }
import ./problems { Problem, Unreadable, refusal_at }
import ./rows { Row, lines_of, split_rows }
import ./temperature { is_read_from, read_reading }
import ./units { names_hours, unit_of }
import ./written_times { minute_meant }

part proofs/notebook

// These limits keep the page quick.
pub const most_days = 31
const most_readings = 50_000

// What people write where nobody took a reading.
const blanks = ["", "-", "--", "–", "—", "?", "n/a"]

pub fn read(text: Str, scale: Scale) -> Firing fails Unreadable {
  claim if succeeds {
    result.scale == scale and is_faithful(result.sections, sheet_of(lines_of(text)).rows)
  }

  claim if succeeds { guesses_no_unit(sheet_of(lines_of(text)).rows) }
  claim if succeeds {
    rows = sheet_of(lines_of(text)).rows
    lists_rows(result.lines, rows, result.sections.size, rows.size)
  }

  lines = lines_of(text)
  read_sheet(sheet_of(lines), title_of(lines), scale)
}

// The rows that have anything to read, of which the first has the headings.
type Sheet { rows: List<Row>, headings: Headings, layout: marks.Layout }
  claim @rows.first() == @headings.row

fn sheet_of(lines: [Text]) -> Sheet fails Unreadable {
  (every_row, separator) = split_rows(without_comments(lines), marks.check_quotes)
  first = every_row.first_where(row => not row.is_blank())
    else fail refusal_at(1, "There's no log here yet.")
  headings = Headings(first)
  layout = marks.Layout(headings, every_row, separator)
  var rows: List<Row> = [headings.row]
  for row in take every_row {
    // A row of nothing but ditto marks only looks blank.
    has_anything = not row.is_blank() or marks.has_ditto_marks(row, layout)
    if row.line > headings.row.line and has_anything { rows.push(row) }
  }

  Sheet { rows, headings, layout }
}

// Each section is named by its column's heading. It has a reading for every cell of that column
// that isn't blank, at the minute that the cell's row begins with, and it has no others.
spec fn is_faithful(sections: [Section], rows: [Row]) -> Bool {
  rows.size > 0
    and leaves_only_notes(rows[0], sections.size)
    and (every i, section in sections {
      rows[0].cells.get(i + 1) == section.name and holds_column(section, rows, i + 1, rows.size)
    })
}

pub spec fn leaves_only_notes(header: Row, section_count: Size) -> Bool {
  every column in section_count + 1..header.cells.size {
    header.cells[column].lower_ascii() is "" | "note" | "notes" | "comments" | "remarks"
  }
}

spec fn holds_column(section: Section, rows: [Row], column: Int, row_count: Int) -> Bool {
  require row_count <= rows.size

  (every row in 1..row_count {
    if is_filled(rows[row], column) {
      any reading in section.logged() { is_from(reading, rows, row, column) }
    }
  })
    and (every reading in section.logged() {
      any row in 1..row_count { is_from(reading, rows, row, column) }
    })
}

spec fn is_filled(row: Row, column: Int) -> Bool {
  row.cells.get(column) is some(cell)
    and cell.lower_ascii() is not "" | "-" | "--" | "–" | "—" | "?" | "n/a"
}

spec fn is_from(reading: Reading, rows: [Row], row: Int, column: Int) -> Bool {
  require 1 <= row < rows.size

  rows[row].cells.get(column) is some(cell)
    and is_read_from(reading, cell)
    and minute_of(rows, row) == reading.minute
}

// A row's time is read in the light of the row above. The first row has the headings.
spec fn minute_of(rows: [Row], row: Int) -> Int? {
  require row < rows.size

  if row <= 0 { return none }
  minute_meant(rows[row].cells[0], minute_of(rows, row - 1), names_hours(rows[0].cells[0]))
}

// There's a line for each row below the headings, in the log's own order.
spec fn lists_rows(lines: [LogLine], rows: [Row], section_count: Size, row_count: Int) -> Bool {
  require row_count <= rows.size

  lines.size == row_count - 1
    and (every i, line in lines {
      is_line_of(line, rows[i + 1], section_count) and minute_of(rows, i + 1) == line.minute
    })
}

spec fn is_line_of(line: LogLine, row: Row, section_count: Size) -> Bool {
  line.number == row.line
    and line.written == row.cells[0]
    and line.has_readings == (any column in 1..=section_count { is_filled(row, column) })
}

// A time is a plain number only under a heading that says what it counts.
spec fn guesses_no_unit(rows: [Row]) -> Bool {
  every row in 1..rows.size {
    if value_of(rows[row].cells[0], 1) is not none {
      unit_of(rows[0].cells[0]) is :minutes | :hours
    }
  }
}

fn read_sheet(sheet: Sheet, title: Str, scale: Scale) -> Firing fails Unreadable {
  claim if succeeds {
    result.scale == scale and is_faithful(result.sections, sheet.rows)
  }

  claim if succeeds { guesses_no_unit(sheet.rows) }
  claim if succeeds {
    lists_rows(result.lines, sheet.rows, result.sections.size, sheet.rows.size)
  }

  rows = sheet.rows
  sheet.headings.check(scale)
  check_unit(rows)
  var draft = Draft(sheet.headings, scale), problems = List<Problem>()
  for i in 1..rows.size {
    invariant if problems.is_empty() { draft.has_read(rows, i) }

    spec before = draft
    read_row(edit draft, rows[i], sheet.layout) catch refusal { problems += refusal.problems }
    prove if problems.is_empty() { draft.has_read(rows, i + 1) } by {
      reads_on(before, draft, rows, i)
    }
  }

  if not problems.is_empty() { fail Unreadable { problems } }
  firing = draft.finish(sheet.headings, title)
  marks.check_points(rows[1..], firing)
  firing
}

fn read_row(edit draft: Draft, row: Row, layout: marks.Layout) fails Unreadable {
  claim draft.scale == old draft.scale
  claim if succeeds { draft.follows(old draft, row) }

  minute = draft.read_time(row)
  marks.check_cells(row, layout)
  draft.add_row(row, minute)
}

// With no unit, 1845 could be a count or a time of day. The whole column has to be mended, so only
// its first such line is named.
fn check_unit(rows: [Row]) fails Unreadable {
  require not rows.is_empty()
  claim succeeds == guesses_no_unit(rows)

  if unit_of(rows[0].cells[0]) != :other { return }
  row = rows[1..].first_where(row => numerals.is_number(row.cells[0])) else return
  fail row.refusal(
    "“{row.cells[0]}” is a plain number. Head the column Minutes or Hours if it counts those, or write clock times such as 18:45."
  )
}

// A firing that's partly read. `span` has the earliest and the latest time so far.
type Draft {
  scale: Scale,
  times: clock.Reader,
  sections: List<Section>,
  has_notes: Bool,
  notes: Map<Int, List<Text>> = Map(),
  lines: List<LogLine> = [],
  span: (Int, Int)? = none,
}

fn Draft.new(headings: Headings, scale: Scale) -> Draft {
  claim result.scale == scale and result.is_fresh(headings.row)

  times = clock.Reader(names_hours(headings.row.cells[0]))
  sections = headings.names.map(name => Section(name))
  Draft { scale, times, sections, has_notes: headings.has_notes }
}

// The next row's time is read in the light of this one, even if the rest of this row is refused.
fn Draft.read_time(edit self, row: Row) -> Minute fails Unreadable {
  minute = @times.read(row.cells[0]) catch error {
    fail row.refusal("“{row.cells[0]}” {error.message}")
  }

  (start, end) = @span else (minute, minute)
  if max(end, minute) - min(start, minute) > most_days * clock.minutes_a_day {
    fail row.refusal("“{row.cells[0]}” would make the firing longer than {most_days} days.")
  }

  minute
}

fn Draft.add_row(edit self, row: Row, minute: Minute) fails Unreadable {
  (start, end) = @span else (minute, minute)
  @span = (min(start, minute), max(end, minute))
  count = min(row.cells.size - 1, @sections.size)
  for i in 0..count { add_cell(edit @sections[i], row, i + 1, minute, @scale) }

  has_readings = row.cells[1..1 + count].any(cell => not blanks.has(cell.lower_ascii()))
  @lines.push(LogLine { number: row.line, written: row.cells[0], minute, has_readings })
  @add_note(row, minute, row.cells[1 + count..].filter(cell => not cell.is_empty()))
}

fn add_cell(edit section: Section, row: Row, column: Int, minute: Minute, scale: Scale)
    fails Unreadable {
  claim if succeeds { took_cell(section, old section, row, column, minute) }

  cell = row.cells[column]
  if blanks.has(cell.lower_ascii()) { return }
  reading = read_reading(cell, minute, scale)
    else fail row.refusal("“{cell}” isn't a kiln temperature in {scale.symbol}.")
  if not section.add(reading) {
    fail row.refusal("{section.name} already has a reading at this minute.")
  }
}

// A note's own commas may have split it into several cells. One that begins with a bare number is
// more likely a reading that a stray comma has pushed out of its column.
fn Draft.add_note(edit self, row: Row, minute: Minute, cells: [Text]) fails Unreadable {
  if cells.is_empty() { return }
  first = cells.first_where(cell => not blanks.has(cell.lower_ascii())) else cells[0]
  if not @has_notes or read_reading(first, minute, @scale) is not none {
    fail row.refusal("“{first}” comes after the last section. Is there a comma too many?")
  }

  @notes.get_or_insert(minute, []).push(cells.join(", "))
}

fn Draft.finish(self, headings: Headings, title: Str) -> Firing fails Unreadable {
  count = @sections.sum(section => section.curve.readings.size + section.set_aside.readings.size)
  if count > most_readings {
    fail headings.row.refusal("The page can replay up to {most_readings.with_commas()} readings.")
  }

  (start, end) = @span else (0, 0)
  if count == 0 or start >= end {
    fail headings.row.refusal("Below this line, add readings from at least two different times.")
  }

  style = @times.style else panic("a log with readings has times")
  notes = @notes
    .map((minute, texts) => Note { minute, text: texts.join("; ") })
    .sorted_by(note => note.minute)
  Firing { title, scale: @scale, style, sections: @sections, notes, lines: @lines, start, end }
}
