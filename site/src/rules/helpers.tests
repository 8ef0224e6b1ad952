import ./curve { Curve, Reading }

// Builds a curve from pairs of a minute and whole degrees.
pub fn curve_of(points: [(Int, Int)]) -> Curve {
  var built = Curve()
  for (minute, degrees) in points {
    _ = built.add(Reading { minute, tenths: degrees * 10, written: "{degrees}" })
  }

  built
}

// Readings every half hour, which climb from 20 degrees at one degree a minute.
pub fn ramp(start: Int, minutes: Int) -> List<(Int, Int)> {
  List.filled_by(minutes / 30 + 1, i => (start + i * 30, 20 + i * 30))
}
