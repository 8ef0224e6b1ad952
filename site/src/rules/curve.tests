import ./helpers { curve_of }

test "readings are kept in order of time, and a minute takes only one" {
  var curve = curve_of([(60, 200), (0, 20), (30, 90)])
  expect not curve.add(Reading { minute: 30, tenths: 950, written: "95" })
  expect curve.readings.map(reading => reading.written) == ["20", "90", "200"]
}

test "a gap of just the limit is bridged, and one a minute longer is ash" {
  curve = curve_of([(0, 340), (120, 100), (241, 500)])
  expect curve.heat_at(30, 120) == :between(2800)
  expect curve.heat_at(121, 120) == :ash
  expect curve.heat_at(240, 120) == :ash
}

test "a lone reading is shown, with ash on both sides" {
  curve = curve_of([(500, 812)])
  expect curve.heat_at(500, 120) == :logged(Reading { minute: 500, tenths: 8120, written: "812" })
  expect curve.heat_at(499, 120) == :ash
  expect curve.heat_at(501, 120) == :ash
}

expect curve_of([(0, 20), (10, 900), (20, 900), (30, 700)]).peak()?.minute == 20
expect Curve().heat_at(0, 120) == :ash
