import test_tabs { BrowserTab, css, wait }

import ./canvases { Axes, chart, spot }
import ./helpers { add_milestone, fits_across, open_log, open_page, paste_log, shown_time }
import ./logs { dated_log, falling_behind, lingering, sealed, staircase, stalling, top_unread }
import ./rules/helpers as hourly

with test_tabs

const orange = "ff7a59"
const yellow = "ffc14d"
const green = "b5dd6a"

const staircase_axes = Axes { to: 9.0, hottest: 700.0 }
const falling_behind_axes = Axes { to: 14.0, hottest: 1260.0 }

// The color at a spot, or "" if only the faint grid is there.
fn ink(tab: BrowserTab, hours: F64, degrees: F64) -> Text {
  (x, y) = spot(tab, staircase_axes, hours, degrees)
  color = tab.color_at(chart(), x, y)
  if color.a < 60 { "" } else { "{color.r.hex(2)}{color.g.hex(2)}{color.b.hex(2)}" }
}

fn point_at(tab: BrowserTab, hours: F64, degrees: F64) {
  (x, y) = spot(tab, staircase_axes, hours, degrees)
  tab.point_at(chart(), x, y)
}

test "readings are drawn where they were logged, until the lever stacks them" {
  tab = open_log(staircase)
  expect [4.0, 5.0, 6.0, 7.0].map(hours => ink(tab, hours, 500.0)) == [orange, yellow, "", green]
  tab.type("Delay removed", "100")
  wait(400ms)
  expect [4.0, 5.0, 6.0, 7.0].map(hours => ink(tab, hours, 500.0)) == [green, "", "", ""]
}

// What's drawn along Low's curve, in the middle of the hour between two readings.
fn marks_in_gap(tab: BrowserTab) -> Set<Text> {
  var marks = Set<Text>()
  for step in 0..24 {
    (x, y) = spot(tab, staircase_axes, 3.2 + F64(step) / 40.0, 420.0 + F64(step) * 2.5)
    color = tab.color_at(chart(), x, y)
    if color.a >= 60 {
      marks.add(if color.r - color.b < 20 { "ash" } else { "line" })
    }
  }

  marks
}

test "a short gap is a line, and a long one is ash" {
  tab = open_log(staircase)
  expect marks_in_gap(tab) == Set.of(["line"])
  tab.type("A gap is ash if it's longer than", "30 min")
  wait(400ms)
  expect marks_in_gap(tab) == Set.of(["ash"])
}

test "a reading is quoted with its recorded time, even when it has been slid" {
  tab = open_log(staircase)
  point_at(tab, 7.05, 500.0)
  expect tab.texts(css(".tag > *")) == ["Top", "500°C at Day 1 07:00"]
  point_at(tab, 7.0, 100.0)
  expect tab.count(css(".tag")) == 0
  tab.type("Delay removed", "50")
  point_at(tab, 5.55, 500.0)
  expect tab.texts(css(".tag > *")) == ["Top", "500°C at Day 1 07:00"]
  tab.pointer_down()
  point_at(tab, 5.565, 500.0)
  tab.pointer_up()
  expect tab.texts(css(".gauge small"))[2] == "logged Day 1 07:00"
}

test "dragging moves the replay, and letting go leaves it" {
  tab = open_log(staircase)
  point_at(tab, 1.0, 650.0)
  tab.pointer_down()
  expect shown_time(tab) == "Day 1 01:00"
  point_at(tab, 2.5, 650.0)
  tab.pointer_up()
  point_at(tab, 4.0, 650.0)
  expect shown_time(tab) == "Day 1 02:30"
}

test "a touch that's interrupted stops dragging" {
  tab = open_log(staircase)
  (x, y) = spot(tab, staircase_axes, 2.0, 650.0)
  tab.finger_down(chart(), x, y)
  tab.cancel_touch()
  point_at(tab, 4.0, 650.0)
  expect shown_time(tab) == "Day 1 02:00"
}

test "the playhead stands at the minute on show" {
  tab = open_log(staircase)
  tab.type("Time", "180")
  offset = tab.bounding_box(css(".playhead")).x - tab.bounding_box(chart()).x
  expect offset.is_near(spot(tab, staircase_axes, 3.0, 0.0).0, 1.0)
}

// Whether a stall's yellow band, which is wider than the line, lies just under a spot.
fn is_banded(tab: BrowserTab, axes: Axes, hours: F64, degrees: F64) -> Bool {
  (x, y) = spot(tab, axes, hours, degrees)
  color = tab.color_at(chart(), x, y + 5.0)
  color.a >= 60 and color.r - color.b > 100
}

test "a stall is marked where it happened, and slides with its curve" {
  tab = open_page()
  paste_log(tab, stalling)
  wait(400ms)
  axes = Axes { to: 9.0, hottest: 700.0 }
  expect [3.5, 4.5, 5.5].map(hours => is_banded(tab, axes, hours, 400.0)) == [false, true, true]
  tab.type("Delay removed", "100")
  wait(400ms)
  expect [3.5, 4.5, 5.5].map(hours => is_banded(tab, axes, hours, 400.0)) == [true, true, false]
}

test "a sealed kiln's cooling has no band" {
  tab = open_page()
  paste_log(tab, sealed())
  wait(400ms)
  axes = Axes { to: 11.0, hottest: 1100.0 }
  expect not is_banded(tab, axes, 8.5, 875.0)
  expect not is_banded(tab, axes, 9.5, 825.0)
}

test "a stall's band ends where the cooling begins" {
  at_hour_9 = each(680, 679)
  tab = open_page()
  paste_log(tab, lingering(at_hour_9))
  wait(400ms)
  axes = Axes { to: 11.0, hottest: 1300.0 }
  expect is_banded(tab, axes, 7.8, 691.0)
  expect is_banded(tab, axes, 8.2, 688.0) == (at_hour_9 == 680)
  expect is_banded(tab, axes, 8.8, 682.0) == (at_hour_9 == 680)
  expect not is_banded(tab, axes, 9.2, 664.0)
}

// How many pixels the lettering under the chart's left part runs on for, with no clear gap.
fn longest_time_label(tab: BrowserTab) -> Int {
  y = tab.bounding_box(chart()).height - 11.0
  var longest = 0, label_start = 0, last_ink = 0
  for x in 30..300 {
    if tab.color_at(chart(), F64(x), y).a == 0 { continue }
    if x - last_ink > 15 { label_start = x }
    last_ink = x
    longest = max(longest, x - label_start)
  }

  longest
}

test "the times under a log that ends on a whole hour don't run together" {
  tab = open_page()
  paste_log(tab, sealed())
  wait(400ms)
  expect 10 < longest_time_label(tab) < 90
}

test "the times under the chart stand apart, however a log counts time" {
  set_time_limit(2m)
  (from, to) = each(
    ("Hours,A,B\n0", "2"),
    ("Hours,A,B\n0", "5.02"),
    ("Minutes,A,B\n0", "660"),
    ("Time,A,B\nFri 08:00", "Sat 08:00"),
    ("Time,A,B\n08:00", "19:00"),
    ("Time,A,B\n2027-05-14 08:00", "19:00"),
  )

  tab = open_page()
  paste_log(tab, "{from},100,100\n{to},900,900")
  wait(400ms)
  expect 10 < longest_time_label(tab) < 120
}

test "a drag can come back to where it began" {
  tab = open_log(staircase)
  point_at(tab, 1.0, 650.0)
  tab.pointer_down()
  point_at(tab, 2.5, 650.0)
  point_at(tab, 1.0, 650.0)
  expect shown_time(tab) == "Day 1 01:00"
}

test "once a drag has begun, the playhead follows it to every pixel" {
  tab = open_log(staircase)
  (x, y) = spot(tab, staircase_axes, 1.0, 650.0)
  tab.point_at(chart(), x, y)
  tab.pointer_down()
  for offset in reverse -5..=5 {
    tab.point_at(chart(), x + F64(offset), y)
    shown = tab.bounding_box(css(".playhead")).x - tab.bounding_box(chart()).x
    expect shown.is_near(x + F64(offset), 1.5)
  }
}

// Whether the lower tip of an arrival's diamond, which no dot would reach, is under a spot.
fn is_marked(tab: BrowserTab, hours: F64, degrees: F64, from: F64 = 0.0) -> Bool {
  (x, y) = spot(tab, Axes { ..falling_behind_axes, from }, hours, degrees)
  color = tab.color_at(chart(), x, y + 6.5)
  color.a >= 120 and color.r - color.b > 100
}

test "each timed arrival has a mark, which slides with its curve" {
  tab = open_page()
  paste_log(tab, falling_behind())
  wait(400ms)
  expect [1.5, 2.5, 3.5].map(hours => is_marked(tab, hours, 600.0)) == [false, true, true]
  expect is_marked(tab, 8.5, 1000.0) and is_marked(tab, 10.0, 1200.0)
  expect not is_marked(tab, 3.0, 700.0)
  tab.type("Delay removed", "100")
  wait(400ms)
  expect [-0.5, 2.5, 3.5].map(hours => is_marked(tab, hours, 600.0, from: -4.0))
    == [true, true, false]
}

test "lined up by a milestone, its marks meet, and a reading is still quoted at its own time" {
  tab = open_page()
  paste_log(tab, falling_behind())
  tab.type("Line up by", "600°C")
  tab.type("Delay removed", "100")
  wait(400ms)
  expect [1.5, 2.5, 3.5].map(hours => is_marked(tab, hours, 600.0, from: -1.0))
    == [false, true, false]

  // The chart now begins an hour early, and Top's dot of hour 4 covers Firebox's of hour 3.
  (x, y) = spot(tab, Axes { ..falling_behind_axes, from: -1.0 }, 3.0, 700.0)
  expect tab.color_at(chart(), x, y).g == 0xc1
  tab.point_at(chart(), x, y)
  expect tab.texts(css(".tag > *")) == ["Top", "700°C at 4 h"]
}

test "an untimed arrival has no mark" {
  tab = open_page()
  paste_log(tab, top_unread())
  wait(400ms)
  expect [4.5, 8.8, 10.0].map(hours => is_marked(tab, hours, 1000.0)) == [true, false, false]
  tab.type("A gap is ash if it's longer than", "3 h")
  wait(400ms)
  expect is_marked(tab, 8.8, 1000.0)
}

// Whether the staircase has a line at this temperature, and a label's plate beside it.
fn is_ruled(tab: BrowserTab, degrees: F64) -> (Bool, Bool) {
  (x, y) = spot(tab, staircase_axes, 0.5, degrees)
  dashes = [0.0, 3.0, 6.0].map(along => tab.color_at(chart(), x + along, y.floor() + 0.5))
  (dashes.any(color => color.a >= 60), tab.color_at(chart(), 3.0, y).a == 255)
}

test "each milestone has a labeled line, but the chart doesn't stretch to reach one" {
  tab = open_log(staircase)
  expect is_ruled(tab, 600.0) == (true, true) and is_ruled(tab, 450.0) == (false, false)
  expect ink(tab, 6.0, 700.0) == orange
    and is_ruled(tab, staircase_axes.top().floor()) == (false, false)
  tab.click("Remove 600°C")
  add_milestone(tab, "450")
  wait(400ms)
  expect is_ruled(tab, 600.0) == (false, false) and is_ruled(tab, 450.0) == (true, true)
}

test "a crowded curve still shows a lone high reading, and the marks on it" {
  // This is as long and as hot as `falling_behind`, and so has the same axes.
  var log = "Minutes,Firebox,Top"
  for minute in 0..=840 {
    degrees = if minute == 120 { 500 } else if minute == 840 { 1260 } else { minute }
    log.add("\n{minute},{degrees},20")
  }

  tab = open_page()
  tab.resize(700, 800)
  paste_log(tab, log)
  wait(400ms)
  (x, y) = spot(tab, falling_behind_axes, 2.0, 500.0)
  expect tab.color_at(chart(), x, y).a > 200
  expect is_marked(tab, 10.0, 600.0) and not is_marked(tab, 9.0, 540.0)
}

// Whether a spot has the four arms of a cross, which no dot would reach.
fn is_crossed(tab: BrowserTab, at: (F64, F64)) -> Bool {
  arms = [(-3.0, -3.0), (-3.0, 3.0), (3.0, -3.0), (3.0, 3.0)]
  arms.all(((right, down)) => tab.color_at(chart(), at.0 + right, at.1 + down).a >= 100)
}

test "a set-aside reading is a cross at its own value, which slides and can be chosen" {
  tab = open_page()
  paste_log(tab, falling_behind(top: [(5, "1700?")]))
  if each(false, true) { tab.reload() }
  wait(400ms)
  at_rest = Axes { to: 14.0, hottest: 1700.0 }
  expect is_crossed(tab, spot(tab, at_rest, 5.0, 1700.0))

  // No line climbs to it.
  (line_x, line_y) = spot(tab, at_rest, 4.75, 1450.0)
  expect tab.color_at(chart(), line_x, line_y).a < 60

  // The chart now begins four hours early.
  tab.type("Delay removed", "100")
  wait(400ms)
  pulled = Axes { ..at_rest, from: -4.0 }
  expect [1.0, 5.0].map(hours => is_crossed(tab, spot(tab, pulled, hours, 1700.0))) == [true, false]
  (x, y) = spot(tab, pulled, 1.05, 1700.0)
  tab.point_at(chart(), x, y)
  expect tab.texts(css(".tag > *")) == ["Top", "1700°C? at 5 h", "set aside"]
  tab.pointer_down()
  tab.pointer_up()
  expect shown_time(tab) == "1 h" and tab.texts(css(".gauge small"))[1] == "set aside, 5 h"
}

test "a cross lies on top of a dot, and so is the one that's quoted" {
  tab = open_page()
  paste_log(tab, falling_behind(firebox: [(6, "700?")]))
  wait(400ms)
  (x, y) = spot(tab, falling_behind_axes, 6.0, 700.0)
  expect tab.color_at(chart(), x, y).g < 0x90
  tab.point_at(chart(), x, y)
  expect tab.texts(css(".tag > *")) == ["Firebox", "700°C? at 6 h", "set aside"]
}

test "crowded crosses still show a lone high one" {
  var log = "Minutes,Firebox,Top"
  for minute in 0..=840 {
    log.add("\n{minute},20,{if minute == 120 { 1260 } else { 500 }}?")
  }

  tab = open_page()
  tab.resize(700, 800)
  paste_log(tab, log)
  wait(400ms)
  (x, y) = spot(tab, Axes { to: 14.0, hottest: 1260.0 }, 2.0, 1260.0)
  expect tab.color_at(chart(), x, y).a >= 100 and tab.color_at(chart(), x, y + 20.0).a < 60
}

test "on a phone, the pointer's label keeps its first figures" {
  set_time_limit(2m)
  tab = open_log(dated_log("Top"), window: (each(320, 360, 390), 700))
  (x, y) = spot(tab, falling_behind_axes, 6.0, 1200.0)
  tab.point_at(chart(), x, y)
  expect tab.texts(css(".tag > *")) == ["Firebox", "1200°C at 2027-05-14 11:00"]
  expect fits_across(tab, ".tag", ".chart")
}

test "so does every dot's and the cross's, under a long name, wherever the lever is" {
  set_time_limit(5m)
  upper = "Upper chamber by the chimney"
  tab = open_log(dated_log(upper, top: [(5, "1700?")]), window: (each(320, 360, 390), 700))
  for (pull, slide) in [(0, 0), (100, 4)] {
    tab.type("Delay removed", "{pull}")
    wait(400ms)
    axes = Axes { from: F64(-slide), to: 14.0, hottest: 1700.0 }
    for hour, firebox in hourly.firebox_hours {
      top = if hour == 5 { 1700 } else { hourly.top_hours[hour] }
      for (across, degrees) in [(hour, firebox), (hour - slide, top)] {
        (x, y) = spot(tab, axes, F64(across), F64(degrees))
        tab.point_at(chart(), x, y)
        label = tab.texts(css(".tag > *"))
        expect label[1].starts_with("{degrees}°C") and fits_across(tab, ".tag", ".chart")
        expect not tab.overflows_horizontally(css("html"))
        if degrees == 1700 {
          expect label == [upper, "1700°C? at 2027-05-14 10:00", "set aside"]
        }
      }
    }
  }
}
