// Made-up logs for the page's tests to paste.
import ./rules/helpers { firebox_hours, middle_hours, top_hours }

// Three sections that climb 100 degrees an hour, with Mid one hour behind Low, and Top two behind
// Mid.
pub const staircase = """
  Time,Low,Mid,Top,Notes
  00:00,100
  01:00,200,100,,Kindling
  02:00,300,200
  03:00,400,300,100
  04:00,500,400,200
  05:00,600,500,300,Big logs
  06:00,700,600,400
  07:00,,700,500
  08:00,,,600
  09:00,,,700
  """

// B follows A by an hour, but sticks at 400 degrees and then goes unread.
pub const stalling = """
  Hours,A,B
  0,100
  1,200,100
  3,400,300
  4,500,400
  6,700,400
  9,,410
  """

// With one more hour, this has a lag at 600 degrees, though still no delay.
pub const too_short = "Hours,Firebox,Top\n0,500,300\n1,700,500\n2,900,700\n3,1100,900"

// Sets columns side by side, as far down as the first one goes.
fn log_of(columns: [List<Text>], separator: Str = ",") -> Text {
  lines = List.filled_by(columns[0].size, i => columns.map(cells => cells[i]).join(separator))
  lines.join("\n")
}

// A heading, and then a cell for each hour from 0. `changes` has other cells for some hours.
fn column(heading: Str, numbers: [Int], changes: [(Int, Str)] = []) -> List<Text> {
  var cells: List<Text> = ["{heading}"] + numbers.map(number => "{number}")
  for (hour, cell) in changes { cells[1 + hour] = cell }

  cells
}

fn hours_beside(degrees: [Int]) -> List<Text> {
  column("Hours", List.filled_by(degrees.size, hour => hour))
}

// A log of two sections, Low and High, that were read every hour from hour 0.
pub fn hourly_log(low: [Int], high: [Int]) -> Text {
  log_of([hours_beside(low), column("Low", low), column("High", high)])
}

pub fn climb(from: Int, to: Int, step: Int = 100) -> List<Int> {
  List.filled_by((to - from) / step + 1, i => from + i * step)
}

// Both sections climb until the kiln is sealed at hour 8, and then cool.
pub fn sealed() -> Text {
  hourly_log(climb(300, 1100) + [1050, 1000, 950], climb(100, 900) + [850, 800, 750])
}

// High peaks at 700 degrees at hour 6, lingers and then falls away, while Low climbs on.
pub fn lingering(at_hour_9: Int) -> Text {
  hourly_log(climb(200, 1300), climb(100, 700) + [695, 690, at_hour_9, 600, 500])
}

// Top is an hour behind Firebox at 600 degrees, and four hours behind once it has stuck at 700.
// Either may be given other cells at some of its hours.
pub fn falling_behind(top: [(Int, Str)] = [], firebox: [(Int, Str)] = []) -> Text {
  log_of([
    hours_beside(firebox_hours),
    column("Firebox", firebox_hours, firebox),
    column("Top", top_hours, top),
  ])
}

// The same log, in which Top passes 1000 degrees during a long gap.
pub fn top_unread() -> Text { falling_behind(top: [(8, ""), (9, "")]) }

// The same log from 2027-05-14 5:00, with another name for Top.
pub fn dated_log(top_name: Str, top: [(Int, Str)] = []) -> Text {
  dates = List.filled_by(firebox_hours.size, hour => "2027-05-14 {5 + hour}:00")
  log_of([["Time"] + dates, column("Firebox", firebox_hours), column(top_name, top_hours, top)])
}

// The same log with tabs and a middle section, and with these three cells at hour 9.
pub fn tabbed_log(at_hour_9: [Str]) -> Text {
  columns = [
    hours_beside(firebox_hours),
    column("Firebox", firebox_hours, [(9, at_hour_9[0])]),
    column("Middle", middle_hours, [(9, at_hour_9[1])]),
    column("Top", top_hours, [(9, at_hour_9[2])]),
  ]

  log_of(columns, separator: "\t")
}
