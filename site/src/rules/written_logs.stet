// What it means to read a log's rows faithfully. None of this runs: it's what notebook.stet is
// proved against.
import ./curve { Reading }
import ./firing { LogLine, Section }
import ./numerals { value_of }
import ./rows { Row }
import ./temperature { is_read_from }
import ./units { names_hours, unit_of }
import ./written_times { minute_meant }

// Each section is named by its column's heading. It has a reading for every cell of that column
// that isn't blank, at the minute that the cell's row begins with, and it has no others.
pub spec fn is_faithful(sections: [Section], rows: [Row]) -> Bool {
  rows.size > 0
    and leaves_only_notes(rows[0], sections.size)
    and (every i, section in sections {
      rows[0].cells.get(i + 1) == section.name and holds_column(section, rows, i + 1, rows.size)
    })
}

pub spec fn leaves_only_notes(header: Row, section_count: Size) -> Bool {
  every column in section_count + 1..header.cells.size {
    header.cells[column].lower_ascii() is "" | "note" | "notes" | "comments" | "remarks"
  }
}

pub spec fn holds_column(section: Section, rows: [Row], column: Int, row_count: Int) -> Bool {
  require row_count <= rows.size

  (every row in 1..row_count {
    if is_filled(rows[row], column) {
      any reading in section.logged() { is_from(reading, rows, row, column) }
    }
  })
    and (every reading in section.logged() {
      any row in 1..row_count { is_from(reading, rows, row, column) }
    })
}

pub spec fn is_filled(row: Row, column: Int) -> Bool {
  row.cells.get(column) is some(cell)
    and cell.lower_ascii() is not "" | "-" | "--" | "–" | "—" | "?" | "n/a"
}

spec fn is_from(reading: Reading, rows: [Row], row: Int, column: Int) -> Bool {
  require 1 <= row < rows.size

  rows[row].cells.get(column) is some(cell)
    and is_read_from(reading, cell)
    and minute_of(rows, row) == reading.minute
}

// A row's time is read in the light of the row above. The first row has the headings.
pub spec fn minute_of(rows: [Row], row: Int) -> Int? {
  require row < rows.size

  if row <= 0 { return none }
  minute_meant(rows[row].cells[0], minute_of(rows, row - 1), names_hours(rows[0].cells[0]))
}

// There's a line for each row below the headings, in the log's own order.
pub spec fn lists_rows(lines: [LogLine], rows: [Row], section_count: Size, row_count: Int) -> Bool {
  require row_count <= rows.size

  lines.size == row_count - 1
    and (every i, line in lines {
      is_line_of(line, rows[i + 1], section_count) and minute_of(rows, i + 1) == line.minute
    })
}

pub spec fn is_line_of(line: LogLine, row: Row, section_count: Size) -> Bool {
  line.number == row.line
    and line.written == row.cells[0]
    and line.has_readings == (any column in 1..=section_count { is_filled(row, column) })
}

// A time is a plain number only under a heading that says what it counts.
pub spec fn guesses_no_unit(rows: [Row]) -> Bool {
  every row in 1..rows.size {
    if value_of(rows[row].cells[0], 1) is not none {
      unit_of(rows[0].cells[0]) is :minutes | :hours
    }
  }
}
