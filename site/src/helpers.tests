import test_tabs { BrowserTab, css, open_blank_tab }

import ./rules/helpers { firebox_hours, middle_hours, top_hours }

// The fire is painted on every frame, so a low rate keeps the tests quick.
pub fn open_page() -> BrowserTab {
  tab = open_blank_tab()
  tab.set_frame_rate(5)
  tab.visit("/")
  tab
}

pub fn temperatures(tab: BrowserTab) -> List<Text> { tab.texts(css(".gauge strong")) }

pub fn shown_time(tab: BrowserTab) -> Text { tab.texts(css("[role=timer]"))[0] }

pub fn paste_log(tab: BrowserTab, log: Str) {
  tab.click("Paste your log")
  tab.paste("Readings", log)
  tab.click("Light the kiln")
}

pub fn add_milestone(tab: BrowserTab, typed: Str) {
  tab.type("New milestone", typed)
  tab.click("Add")
}

// Three sections that climb 100 degrees an hour, with Mid one hour behind Low, and Top two behind
// Mid.
pub const staircase = """
  Time,Low,Mid,Top,Notes
  00:00,100
  01:00,200,100,,Kindling
  02:00,300,200
  03:00,400,300,100
  04:00,500,400,200
  05:00,600,500,300,Big logs
  06:00,700,600,400
  07:00,,700,500
  08:00,,,600
  09:00,,,700
  """

// B follows A by an hour, but sticks at 400 degrees and then goes unread.
pub const stalling = """
  Hours,A,B
  0,100
  1,200,100
  3,400,300
  4,500,400
  6,700,400
  9,,410
  """

// A log of two sections, Low and High, that were read every hour from hour 0.
pub fn hourly_log(low: [Int], high: [Int]) -> Text {
  var log = "Hours,Low,High"
  for hour, degrees in low { log.add("\n{hour},{degrees},{high[hour]}") }

  log
}

pub fn climb(from: Int, to: Int, step: Int = 100) -> List<Int> {
  List.filled_by((to - from) / step + 1, i => from + i * step)
}

// Both sections climb until the kiln is sealed at hour 8, and then cool.
pub fn sealed() -> Text {
  hourly_log(climb(300, 1100) + [1050, 1000, 950], climb(100, 900) + [850, 800, 750])
}

// High peaks at 700 degrees at hour 6, lingers and then falls away, while Low climbs on.
pub fn lingering(at_hour_9: Int) -> Text {
  hourly_log(climb(200, 1300), climb(100, 700) + [695, 690, at_hour_9, 600, 500])
}

// Top is an hour behind Firebox at 600 degrees, and four hours behind once it has stuck at 700.
pub fn falling_behind(top_unread: [Int] = []) -> Text {
  var log = "Hours,Firebox,Top"
  for hour, degrees in firebox_hours {
    log.add("\n{hour},{degrees},")
    if not top_unread.has(hour) { log.add("{top_hours[hour]}") }
  }

  log
}

// The same log, with other cells at some of its hours.
pub fn log_with(top: [(Int, Str)] = [], firebox: [(Int, Str)] = []) -> Text {
  var log = "Hours,Firebox,Top"
  for hour, degrees in firebox_hours {
    log.add("\n{hour},{cell_at(hour, degrees, firebox)},{cell_at(hour, top_hours[hour], top)}")
  }

  log
}

fn cell_at(hour: Int, degrees: Int, changes: [(Int, Str)]) -> Text {
  if changes.first_where(change => change.0 == hour) is some((_, cell)) {
    cell
  } else {
    "{degrees}"
  }
}

// The same log with tabs and a middle section. In `hour_9`, → stands for a tab.
pub fn tabbed_log(hour_9: Str) -> Text {
  var rows: List<Text> = ["Hours\tFirebox\tMiddle\tTop"]
  for hour, degrees in firebox_hours {
    rows.push("{hour}\t{degrees}\t{middle_hours[hour]}\t{top_hours[hour]}")
  }

  rows[10] = hour_9.replace("→", "\t")
  rows.join("\n")
}

// With one more hour, this has a lag at 600 degrees, though still no delay.
pub const too_short = "Hours,Firebox,Top\n0,500,300\n1,700,500\n2,900,700\n3,1100,900"

// Whether every match lies between the sides of the one for `frame`, and holds nothing wider.
pub fn fits_across(tab: BrowserTab, target: Str, frame: Str) -> Bool {
  outer = tab.bounding_box(css(frame))
  not tab.overflows_horizontally(css(target)) and tab.bounding_boxes(css(target)).all(box => {
    outer.x - 0.5 <= box.x and box.x + box.width <= outer.x + outer.width + 0.5
  })
}

pub fn rows_at(tab: BrowserTab, milestone: Int) -> List<Text> {
  tab.texts(css("#milestone-{milestone} tbody tr"))
}
