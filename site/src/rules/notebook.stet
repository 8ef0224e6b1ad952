// Reads a pasted log. It's taken whole or not at all, so that no reading is dropped unnoticed.
//
// Every refusal is called for from this file. They come in this order, and the first step that
// finds a fault is the last that's taken.
//
// 1. The text is split into rows, up to the first quote mark that's misplaced or runs on.
// 2. There has to be a row of headings, and they have to be sound.
// 3. A time that's a plain number needs a unit in its heading.
// 4. Every row is read. Each that can't be is named for its first fault: in its time, in how its
//    cells are parted, in its readings, or after its last section.
// 5. The firing needs two times, and mustn't have too many readings.
// 6. Every row with a point that may mark the thousands is named.
import ./comments { title_of, without_comments }
import ./draft { Draft, reads_on }
import ./firing { Firing, Scale }
import ./headings { Headings }
import ./marks
import ./problems { Problem, Unreadable, refusal_at }
import ./rows { Row, lines_of, split_rows }
import ./units { check_unit }
import ./written_logs { guesses_no_unit, is_faithful, lists_rows }

pub fn read(text: Str, scale: Scale) -> Firing fails Unreadable {
  claim if succeeds {
    result.scale == scale and is_faithful(result.sections, sheet_of(lines_of(text)).rows)
  }

  claim if succeeds { guesses_no_unit(sheet_of(lines_of(text)).rows) }
  claim if succeeds {
    rows = sheet_of(lines_of(text)).rows
    lists_rows(result.lines, rows, result.sections.size, rows.size)
  }

  lines = lines_of(text)
  read_sheet(sheet_of(lines), title_of(lines), scale)
}

// The rows that have anything to read, of which the first has the headings.
type Sheet { rows: List<Row>, headings: Headings, layout: marks.Layout }
  claim @rows.first() == @headings.row

fn sheet_of(lines: [Text]) -> Sheet fails Unreadable {
  (every_row, separator) = split_rows(without_comments(lines), marks.check_quotes)
  first = every_row.first_where(row => not row.is_blank())
    else fail refusal_at(1, "There's no log here yet.")
  headings = Headings(first)
  layout = marks.Layout(headings, every_row, separator)
  var rows: List<Row> = [headings.row]
  for row in take every_row {
    // A row of nothing but ditto marks only looks blank.
    has_anything = not row.is_blank() or marks.has_ditto_marks(row, layout)
    if row.line > headings.row.line and has_anything { rows.push(row) }
  }

  Sheet { rows, headings, layout }
}

fn read_sheet(sheet: Sheet, title: Str, scale: Scale) -> Firing fails Unreadable {
  claim if succeeds {
    result.scale == scale and is_faithful(result.sections, sheet.rows)
  }

  claim if succeeds { guesses_no_unit(sheet.rows) }
  claim if succeeds {
    lists_rows(result.lines, sheet.rows, result.sections.size, sheet.rows.size)
  }

  rows = sheet.rows
  sheet.headings.check(scale)
  check_unit(rows)
  var draft = Draft(sheet.headings, scale), problems = List<Problem>()
  for i in 1..rows.size {
    invariant if problems.is_empty() { draft.has_read(rows, i) }

    spec before = draft
    read_row(edit draft, rows[i], sheet.layout) catch refusal { problems += refusal.problems }
    prove if problems.is_empty() { draft.has_read(rows, i + 1) } by {
      reads_on(before, draft, rows, i)
    }
  }

  if not problems.is_empty() { fail Unreadable { problems } }
  firing = draft.finish(sheet.headings, title)
  marks.check_points(rows[1..], firing)
  firing
}

fn read_row(edit draft: Draft, row: Row, layout: marks.Layout) fails Unreadable {
  claim draft.scale == old draft.scale
  claim if succeeds { draft.follows(old draft, row) }

  minute = draft.read_time(row)
  marks.check_cells(row, layout)
  draft.add_row(row, minute)
}
