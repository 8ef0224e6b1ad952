import ./curve { Curve, Reading }

// Builds a curve from pairs of a minute and whole degrees.
pub fn curve_of(points: [(Int, Int)]) -> Curve {
  var built = Curve()
  for (minute, degrees) in points {
    _ = built.add(Reading { minute, tenths: degrees * 10, written: "{degrees}" })
  }

  built
}
