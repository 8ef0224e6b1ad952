import ./notebook { read }

test "stepping finds the nearest reading of any section" {
  firing = read("min,A,B\n0,1,\n5,,2\n9,3,", :celsius)
  expect [0, 5, 9].map(minute => firing.next_reading([0, 0], minute)) == [5, 9, none]
  expect [0, 5, 9].map(minute => firing.previous_reading([0, 0], minute)) == [none, 0, 5]
  expect firing.next_reading([0, 3], 0) == 2 and firing.previous_reading([0, 7], 0) == -2
  expect firing.span([0, 7]) == (-2, 9)
}

test "stepping and the span take in readings that are set aside, wherever they're slid" {
  firing = read("min,A,B\n0,1,1?\n3,,2\n5,,3?\n7,,4\n9,5,5?", :celsius)
  expect [0, 3, 5, 7].map(minute => firing.next_reading([0, 0], minute)) == [3, 5, 7, 9]
  expect [3, 5, 7, 9].map(minute => firing.previous_reading([0, 0], minute)) == [0, 3, 5, 7]
  expect firing.next_reading([0, -4], 11) == 13 and firing.previous_reading([0, 4], -1) == -4
  expect firing.span([0, 4]) == (-4, 9) and firing.span([0, -4]) == (0, 13)
}

test "a section goes through each of its readings once, in order of time" (marks: Map<u8, Bool>) {
  var section = Section("A"), added = List<Reading>(), visited = List<Reading>()
  for minute, is_set_aside in marks {
    reading = Reading { minute, tenths: 0, written: "0", is_set_aside }
    expect section.add(reading)
    added.push(reading)
  }

  section.for_each_reading(reading => visited.push(reading))
  expect visited == added.sorted_by(reading => reading.minute)
}
