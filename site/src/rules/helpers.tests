import ./curve { Curve, Reading }
import ./firing { Firing, Section }
import ./notebook
import ./study { Study }

// Builds a curve from pairs of a minute and whole degrees.
pub fn curve_of(points: [(Int, Int)]) -> Curve {
  var built = Curve()
  for (minute, degrees) in points {
    _ = built.add(Reading { minute, tenths: degrees * 10, written: "{degrees}" })
  }

  built
}

fn section_of(name: Str, points: [(Int, Int)]) -> Section {
  var built = Section(name)
  for reading in curve_of(points).readings { _ = built.add(reading) }

  built
}

// Studies a section for each list of points. They're named #0, #1 and so on.
pub fn study_of(curves: [List<(Int, Int)>]) -> Study {
  firing = Firing {
    title: "",
    scale: :celsius,
    style: :minutes,
    sections: List.filled_by(curves.size, i => section_of("#{i}", curves[i])),
    notes: [],
    lines: [],
    start: 0,
    end: 1,
  }

  Study(firing, 120)
}

// Readings every half hour, which climb from 20 degrees at one degree a minute.
pub fn ramp(start: Int, minutes: Int) -> List<(Int, Int)> {
  List.filled_by(minutes / 30 + 1, i => (start + i * 30, 20 + i * 30))
}

// Three sections' readings at each hour from 0. Top sticks at 700 degrees, and so falls behind.
pub const firebox_hours = [
  100, 300, 500, 700, 900, 1100, 1200, 1260, 1260, 1260, 1260, 1140, 1020, 900, 780,
]

pub const middle_hours = [
  100, 200, 400, 600, 800, 1000, 1150, 1230, 1260, 1260, 1260, 1200, 1080, 960, 840,
]

pub const top_hours = [
  100, 100, 300, 500, 700, 700, 700, 700, 900, 1100, 1200, 1260, 1140, 1020, 900,
]

pub fn hourly(degrees: [Int], unread: [Int] = []) -> List<(Int, Int)> {
  points = List.filled_by(degrees.size, hour => (hour * 60, degrees[hour]))
  points.filter(((minute, _)) => not unread.has(minute / 60))
}

// Each section's readings, as "minute=written".
pub fn listed(text: Str) -> List<Text> {
  notebook.read(text, :celsius).sections.map(section => {
    section.curve.readings.map(reading => "{reading.minute}={reading.written}").join(" ")
  })
}

// Why a log is refused, as "line: message", or nothing if it's accepted.
pub fn complaints(text: Str) -> List<Text> {
  _ = notebook.read(text, :celsius) catch refusal {
    return refusal.problems.map(problem => "{problem.line}: {problem.message}")
  }

  []
}

// Each section's reading at this minute, as the page quotes it, or "" if it has none.
pub fn quoted_at(firing: Firing, minute: Int) -> List<Text> {
  firing.sections.map(section => {
    reading = section.curve.reading_at(minute) else section.set_aside.reading_at(minute)
    reading.map(found => firing.scale.quote(found)) else ""
  })
}

// The minutes from one line of a log to the next, over which a time needs no day.
pub type Wait = Int where 1 <= it <= 720

pub fn asks_about_a_time(line: Int, time: Str) -> Text {
  "{line}: Is “{time}” one time? If so, write it with no comma, as in 2.5 or 1020. If not, add a space after the comma."
}
