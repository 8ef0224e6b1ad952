import ./helpers { complaints, listed }
import ./notebook { read }

test "a spreadsheet's tabs, semicolons, decimal commas and thousands are understood" {
  expect listed("\u{feff}Hours\tA\tB\t\r\n1\t\t5\r\n1.5\t6\t7\r\n") == ["90=6", "60=5 90=7"]
  readings = read("min;A;B\n0;812,5;1\n1;1,250;2\n2;1,250.5", :celsius).sections[0].curve.readings
  expect readings.map(reading => reading.tenths) == [8125, 12_500, 12_505]
  expect readings.map(reading => reading.written) == ["812,5", "1,250", "1,250.5"]
}

test "a row of nothing but no-break spaces is blank" {
  expect listed("min,A,B\n0,1,2\n,\u{a0},\u{a0}\n5,3,4") == ["0=1 5=3", "0=2 5=4"]
}

test "lines may end as an old Mac ends them" {
  expect complaints("min,A,B,Notes\r0,1,2,Stoked\r5,3,4,\"\r9,5,6,\"\r12,7,8").size == 1
  expect listed("# Title\rmin,A,B\r0,1,2\r5,3,4") == ["0=1 5=3", "0=2 5=4"]
}

test "a spreadsheet's note may have several lines" {
  expect listed("min,A,B,Notes\n0,1,2,\"Lit\n18:30, rain\"\n5,3,4") == ["0=1 5=3", "0=2 5=4"]
}

expect complaints("min,A,B\n0,1,2\n5,\"1,2")[0].starts_with("3: ")
