// Splits a log's text into rows and cells.
import csv

import ./problems { Unreadable, refusal_at }

// A cell with the spaces around it, which may show how a comma beside it was meant.
pub data RawCell { text: Text, is_quoted: Bool }

// `cells` has the trimmed text of each of the `raw` ones. A row may run on below its `line`.
pub data Row { line: Size, cells: List<Text>, raw: List<RawCell> } where not cells.is_empty()

pub fn Row.is_blank(self) -> Bool { @cells.all(cell => cell.is_blank()) }

pub fn Row.refusal(self, message: Str) -> Unreadable { refusal_at(@line, message) }

pub fn lines_of(text: Str) -> List<Text> {
  // Some programs end a line with two CRs and an LF, and an old Mac with a CR alone.
  plain = text.replace("\r\r\n", "\n").replace("\r\n", "\n").replace("\r", "\n")
  plain.lines().map(line => "{line}")
}

// Gives the rows, blank or not, and what separates their cells. It stops at the first row that
// can't be split, or that fails `check`.
pub fn split_rows(
  lines: [Text],
  check: fn(Row, csv.Separator) fails Unreadable,
) -> (List<Row>, csv.Separator) fails Unreadable {
  text = lines.join("\n")
  separator = csv.guess_separator(text)
  repaired = csv.repair(text, separator, csv.Leniency { quotes: :allow_bare })
  var reader = csv.reader(repaired, separator), rows = List<Row>()
  loop {
    has_row = reader.next() catch error { fail refusal_at(error.line, "{error.kind.message()}") }
    if not has_row { return (rows, separator) }
    row = Row {
      line: reader.line,
      cells: reader.row.map(cell => "{cell.trim()}"),
      raw: raw_cells(reader.row, lines[reader.line - 1..], separator),
    }

    check(row, separator)
    rows.push(row)
  }
}

// The CSV reader doesn't say which cells were quoted, so this finds each one in the log's lines,
// starting from the row's own.
fn raw_cells(row: [Text], lines: [Text], separator: csv.Separator) -> List<RawCell> {
  // Most rows have no quote mark, and needn't be split again.
  if not lines[0].has('"') { return row.map(text => RawCell { text, is_quoted: false }) }

  line_count = 1 + row.sum(text => text.bytes.count(byte => byte == '\n'))
  written = lines[..line_count].join("\n")
  parts = written.split(separator).list()
  var cells = List<RawCell>(), part = 0
  for text in row {
    cells.push(RawCell { text, is_quoted: parts[part].starts_with("\"") })
    part += 1 + text.bytes.count(byte => byte == separator)
  }

  cells
}
