import ../rules/notebook

test "the labels of close milestones stand apart, and stay on the chart" {
  chart = Plot { right: 300.0, bottom: 210.0, from: 0, to: 1, low: 0, high: 8000, slides: [] }
  expect chart.label_ys([2000, 4000]) == [160.0, 110.0]
  expect chart.label_ys([2000, 2010, 2020, 6000]) == [160.0, 145.0, 130.0, 60.0]
  expect chart.label_ys([4000, 7970, 7980, 8000]) == [110.0, 40.0, 25.0, 10.0]
}

test "a phone's times stand apart, even when lags of weeks have stretched a month to two" {
  chart = Plot {
    right: 358.0,
    bottom: 210.0,
    from: -44_000,
    to: 44_640,
    low: 0,
    high: 1,
    slides: [],
  }

  expect chart.time_ticks(150.0) == [0]
}

test "the chart stretches both ways to reach what's set aside" {
  firing = notebook.read("min,A,B\n0,100,-50?\n5,200,2450?", :celsius)
  chart = Plot(Surface { width: 400.0, height: 200.0, density: 1.0 }, firing, [0, 0])
  expect (chart.low, chart.high) == (-500, 25_501)
}

test "of readings at one spot, a cross is picked before a dot, and then the highest section" {
  cells = [each("5", "5?"), each("5", "5?"), each("5", "5?")]
  firing = notebook.read("min,A,B,C\n0,{cells.join(",")}\n60,900", :celsius)
  chart = Plot(Surface { width: 400.0, height: 200.0, density: 1.0 }, firing, [0, 0, 0])
  on_top = cells.find_last_where(cell => cell == "5?") else 2
  expect chart.pick(firing, chart.x(0), chart.y(50))?.section == on_top
}
