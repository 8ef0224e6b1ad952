// The first row of a log, which names its columns.
import ./clock { is_time }
import ./firing { Scale }
import ./problems { Unreadable }
import ./rows { Row }
import ./written_logs { leaves_only_notes }

// This limit keeps the dragon legible.
const most_sections = 12

// `names` has the sections, which come after the time and before any column of notes.
pub type Headings {
  pub readonly row: Row,
  pub readonly names: List<Text>,
  pub readonly has_notes: Bool,
}
  claim every i, name in @names { @row.cells.get(i + 1) == name }
  claim leaves_only_notes(@row, @names.size)

pub fn Headings.new(row: Row) -> Headings {
  var names = row.cells[1..].list()
  while names.last() == "" { _ = names.pop() }
  has_notes = (names.last() else "").lower_ascii() is "note" | "notes" | "comments" | "remarks"
  if has_notes { _ = names.pop() }
  Headings { row, names, has_notes }
}

pub fn Headings.check(self, scale: Scale) fails Unreadable {
  if is_time(@row.cells[0]) {
    fail @row.refusal("The first line has to name the columns, as in: Time, Firebox, Chamber 1")
  }

  if not (2 <= @names.size <= most_sections) {
    fail @row.refusal(
      "After the time, name 2 to {most_sections} sections, with commas or tabs between them."
    )
  }

  if @names.has("") or Set.of(@names).size < @names.size {
    fail @row.refusal("Each section needs a name of its own.")
  }

  other_scale = if scale == :celsius { Scale.fahrenheit } else { Scale.celsius }
  if @names.first_where(name => name.contains(other_scale.symbol)) is some(name) {
    fail @row.refusal("“{name}” isn't in {scale.symbol}. Choose the log's own scale below.")
  }
}
