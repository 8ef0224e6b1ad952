test "the lever takes out a share of each offset that's known" {
  offsets: List<Int?> = [100, none, -30]
  expect slides(offsets, 100) == [0, 100, 100, 70]
  expect slides(offsets, 50) == [0, 50, 50, 35]
  expect slides(offsets, 33) == [0, 33, 33, 24]
}
