import ./helpers { curve_of }

test "a rough comparison loses only the differences that cancel within a stride" {
  rising = Heating(curve_of([(0, 100), (4, 104)]), 120)
  flat = Heating(curve_of([(0, 102), (4, 102)]), 120)
  expect compare(rising, flat, 0) == Fit { shift: 0, shared: 5, mismatch: 60 }
  expect [1, 3, 4, 5].map(stride => compare(rising, flat, 0, stride).mismatch) == [60, 60, 40, 0]
}

test "a rough comparison's stride stops at ash" {
  broken = Heating(curve_of([(0, 100), (9, 100), (200, 130), (204, 130)]), 120)
  flat = Heating(curve_of([(10, 110), (120, 110), (240, 110)]), 120)
  expect compare(broken, flat, 7, 1000) == Fit { shift: 7, shared: 12, mismatch: 1700 }
}
