// Why a log was refused.

pub data Problem { line: Size, message: Text }
pub data Unreadable { problems: List<Problem> } where not problems.is_empty()

pub fn refusal_at(line: Size, message: Str) -> Unreadable {
  Unreadable { problems: [Problem { line, message }] }
}
