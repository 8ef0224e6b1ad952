// The lines of a log that begin with #. The first with any words is the firing's title.
import ./clock { is_time }

const hashes = ascii_set("#")
const separators = ascii_set(",;\t|")

pub fn title_of(lines: [Text]) -> Text {
  lines.filter_map(line => title_in(line)).first() else "Your firing"
}

// Comments are blanked and not removed, so that the other lines keep their numbers.
pub fn without_comments(lines: [Text]) -> List<Text> {
  lines.map(line => if is_comment(line) { "" } else { "{line}" })
}

fn is_comment(line: Str) -> Bool {
  line.trim().strip_prefix("#") is some(after_hash) and not is_spoiled_row(after_hash)
}

// A spreadsheet pads a title with empty cells, and a row of hashes may come before it.
fn title_in(line: Str) -> Text? {
  if not is_comment(line) { return none }
  title = line.trim().trim_start_chars(hashes).trim_end_chars(separators).trim()
  if title.is_empty() { none } else { title }
}

// A spreadsheet may put #REF!, #WERT! or ######## where a time should be. In any language that's
// one word with no small letters, and the row's other cells follow it.
fn is_spoiled_row(after_hash: Str) -> Bool {
  (first, some(rest)) = after_hash.cut_in(separators) else return false
  is_error = not first.is_empty() and not first.bytes.any(byte => byte is ' ' | 'a'..='z')
  is_error and not is_time(first) and not rest.split_in(separators).all(cell => cell.is_blank())
}
