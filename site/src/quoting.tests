// Wherever the page quotes a reading, it can be read whole.
import test_tabs { BrowserTab, css, wait }

import ./canvases { Axes, chart, spot }
import ./helpers { fits_across, open_log, temperatures }

with test_tabs

test "readings with many decimals aren't printed over each other in the gauges" {
  cells = "1037.777778,982.2222222,926.6666667,871.1111111,815.5555556,704.4444444"
  log = "Hours,A,B,C,D,E,F\n0,20,20,20,20,20,20\n1,{cells}"
  tab = open_log(log, window: (each(1280, 360), 800))
  tab.type("Time", "60")
  expect temperatures(tab) == cells.split(',').map(cell => "{cell}°C")
  expect not tab.overflows_horizontally(css(".gauge strong"))
  expect not tab.overflows_horizontally(css("html"))

  // Each is on one line, so that its last figures can't pass for a reading.
  expect tab.bounding_boxes(css(".gauge strong")).all(box => box.height < 30.0)
}

test "a narrow phone's list doesn't cut off the readings of a log with dates" {
  log = "Time,Firebox,Top\n2027-05-14 5:00,1200,1100\n2027-05-14 6:00,1260,1150"
  tab = open_log(log, window: (320, 800))
  expect fits_across(tab, ".readings tbody td:last-child", ".readings")
}

// Each kind of element that quotes a reading, and the one that it has to stay within.
const quoters = [
  (".gauge strong", ".gauges"),
  (".notice", ".verdict"),
  (".findings tbody td:nth-child(4)", ".findings"),
  (".readings tbody td:last-child", ".readings"),
]

test "at any width, a reading of any length fits wherever it's quoted" {
  set_time_limit(10m)
  decimals: Text = each("", ".222222222222", ".{"7".repeat(60)}")

  // These reach the chart's corners and its middle, and the second is wild.
  points = [(0, 1250), (1, 0), (2, 1250), (3, 600), (4, 0), (6, 0)]
  var log = "Time,Upper chamber by the chimney,Schornsteinseitenkammerrückwand"
  for (hour, degrees) in points {
    log.add("\n2027-05-14 {hour}:00,{degrees}{decimals},{1250 - degrees}{decimals}?")
  }

  tab = open_log(log, window: (1150, 800))
  for width in [1150, 780, 400, 320] {
    tab.resize(width, 800)
    wait(400ms)
    for (target, frame) in quoters { expect fits_across(tab, target, frame) }

    for (hour, degrees) in points {
      for height in [degrees, 1250 - degrees] {
        (x, y) = spot(tab, Axes { to: 6.0, hottest: 1250.0 }, F64(hour), F64(height))
        tab.point_at(chart(), x, y)
        expect tab.texts(css(".tag > *"))[1].starts_with("{height}{decimals}°C")
        expect fits_across(tab, ".tag", ".chart") and fits_across(tab, ".tag > *", ".tag")
        (tag, frame) = (tab.bounding_box(css(".tag")), tab.bounding_box(css(".chart")))
        expect frame.y - 0.5 <= tag.y and tag.y + tag.height <= frame.y + frame.height + 0.5
      }
    }

    expect not tab.overflows_horizontally(css("html"))
  }
}
