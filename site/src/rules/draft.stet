// Builds a firing from a log's rows, one at a time.
import ./clock
import ./curve { Minute, Reading }
import ./firing { Firing, LogLine, Note, Scale, Section }
import ./headings { Headings }
import ./problems { Unreadable }
import ./rows { Row }
import ./temperature { is_read_from, read_reading }
import ./units { names_hours }
import ./written_logs {
  holds_column, is_filled, is_line_of, leaves_only_notes, lists_rows, minute_of,
}
import ./written_times { minute_meant }

part proofs/draft

// These limits keep the page quick.
pub const most_days = 31
const most_readings = 50_000

// What people write where nobody took a reading.
const blanks = ["", "-", "--", "–", "—", "?", "n/a"]

// A firing that's partly read. `span` has the earliest and the latest time so far.
pub type Draft {
  pub readonly scale: Scale,
  times: clock.Reader,
  sections: List<Section>,
  has_notes: Bool,
  notes: Map<Int, List<Text>> = Map(),
  lines: List<LogLine> = [],
  span: (Int, Int)? = none,
}

pub fn Draft.new(headings: Headings, scale: Scale) -> Draft {
  claim result.scale == scale and result.is_fresh(headings.row)

  times = clock.Reader(names_hours(headings.row.cells[0]))
  sections = headings.names.map(name => Section(name))
  Draft { scale, times, sections, has_notes: headings.has_notes }
}

// The next row's time is read in the light of this one, even if the rest of this row is refused.
pub fn Draft.read_time(edit self, row: Row) -> Minute fails Unreadable {
  claim identical(self, Draft { ..old self, times: @times })
  claim @times.counts_hours == old @times.counts_hours
  claim if succeeds {
    @times.previous == result
      and minute_meant(row.cells[0], old @times.previous, @times.counts_hours) == result
  }

  minute = @times.read(row.cells[0]) catch error {
    fail row.refusal("“{row.cells[0]}” {error.message}")
  }

  (start, end) = @span else (minute, minute)
  if max(end, minute) - min(start, minute) > most_days * clock.minutes_a_day {
    fail row.refusal("“{row.cells[0]}” would make the firing longer than {most_days} days.")
  }

  minute
}

pub fn Draft.add_row(edit self, row: Row, minute: Minute) fails Unreadable {
  claim @scale == old @scale and identical(@times, old @times)
  claim if succeeds { @took_row(old self, row, minute) }

  (start, end) = @span else (minute, minute)
  @span = (min(start, minute), max(end, minute))
  count = min(row.cells.size - 1, @sections.size)
  for i in 0..count { add_cell(edit @sections[i], row, i + 1, minute, @scale) }

  has_readings = row.cells[1..1 + count].any(cell => not blanks.has(cell.lower_ascii()))
  @lines.push(LogLine { number: row.line, written: row.cells[0], minute, has_readings })
  @add_note(row, minute, row.cells[1 + count..].filter(cell => not cell.is_empty()))
}

fn add_cell(edit section: Section, row: Row, column: Int, minute: Minute, scale: Scale)
    fails Unreadable {
  claim if succeeds { took_cell(section, old section, row, column, minute) }

  cell = row.cells[column]
  if blanks.has(cell.lower_ascii()) { return }
  reading = read_reading(cell, minute, scale)
    else fail row.refusal("“{cell}” isn't a kiln temperature in {scale.symbol}.")
  if not section.add(reading) {
    fail row.refusal("{section.name} already has a reading at this minute.")
  }
}

// A note's own commas may have split it into several cells. One that begins with a bare number is
// more likely a reading that a stray comma has pushed out of its column.
fn Draft.add_note(edit self, row: Row, minute: Minute, cells: [Text]) fails Unreadable {
  if cells.is_empty() { return }
  first = cells.first_where(cell => not blanks.has(cell.lower_ascii())) else cells[0]
  if not @has_notes or read_reading(first, minute, @scale) is not none {
    fail row.refusal("“{first}” comes after the last section. Is there a comma too many?")
  }

  @notes.get_or_insert(minute, []).push(cells.join(", "))
}

pub fn Draft.finish(self, headings: Headings, title: Str) -> Firing fails Unreadable {
  count = @sections.sum(section => section.reading_count())
  if count > most_readings {
    fail headings.row.refusal("The page can replay up to {most_readings.with_commas()} readings.")
  }

  (start, end) = @span else (0, 0)
  if count == 0 or start >= end {
    fail headings.row.refusal("Below this line, add readings from at least two different times.")
  }

  style = @times.style else panic("a log with readings has times")
  notes = @notes
    .map((minute, texts) => Note { minute, text: texts.join("; ") })
    .sorted_by(note => note.minute)
  Firing { title, scale: @scale, style, sections: @sections, notes, lines: @lines, start, end }
}
