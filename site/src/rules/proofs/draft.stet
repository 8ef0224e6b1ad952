part of draft

// Whether a draft has the headings and nothing else.
pub spec fn Draft.is_fresh(self, header: Row) -> Bool {
  @times.previous is none
    and @lines.is_empty()
    and leaves_only_notes(header, @sections.size)
    and @times.counts_hours == names_hours(header.cells[0])
    and (every i, section in @sections {
      header.cells.get(i + 1) == section.name and section.logged().is_empty()
    })
}

// Whether a draft is faithful to this many of the rows.
pub spec fn Draft.has_read(self, rows: [Row], count: Int) -> Bool {
  require 1 <= count <= rows.size

  @times.counts_hours == names_hours(rows[0].cells[0])
    and leaves_only_notes(rows[0], @sections.size)
    and minute_of(rows, count - 1) == @times.previous
    and lists_rows(@lines, rows, @sections.size, count)
    and (every i, section in @sections {
      rows[0].cells.get(i + 1) == section.name and holds_column(section, rows, i + 1, count)
    })
}

// Whether a draft is `before` with one more row in it.
pub spec fn Draft.follows(self, before: Draft, row: Row) -> Bool {
  minute = @times.previous else return false
  @times.counts_hours == before.times.counts_hours
    and minute_meant(row.cells[0], before.times.previous, before.times.counts_hours) == minute
    and @took_row(before, row, minute)
}

// The same for the lines and the sections alone, given the row's minute.
spec fn Draft.took_row(self, before: Draft, row: Row, minute: Int) -> Bool {
  line = @lines.last() else return false
  @lines == before.lines + [line]
    and is_line_of(line, row, @sections.size)
    and line.minute == minute
    and @sections.size == before.sections.size
    and (every i, section in @sections {
      took_cell(section, before.sections[i], row, i + 1, minute)
    })
}

spec fn took_cell(section: Section, before: Section, row: Row, column: Int, minute: Int) -> Bool {
  section.name == before.name
    and (every reading in before.logged() { section.logged().has(reading) })
    and (every reading in section.logged() {
      before.logged().has(reading) or is_in_cell(reading, row, column, minute)
    })
    and (not is_filled(row, column)
      or (any reading in section.logged() { is_in_cell(reading, row, column, minute) }))
}

spec fn is_in_cell(reading: Reading, row: Row, column: Int, minute: Int) -> Bool {
  row.cells.get(column) is some(cell) and is_read_from(reading, cell) and reading.minute == minute
}

pub proof fn reads_on(before: Draft, after: Draft, rows: [Row], count: Int) {
  require 1 <= count < rows.size
  require before.has_read(rows, count) and after.follows(before, rows[count])
  claim after.has_read(rows, count + 1)
}
