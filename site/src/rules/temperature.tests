test read_tenths {
  "812,5"   => 8125
  "1,250"   => 12_500
  "1,250.5" => 12_505
  "1.250"   => 13
  "0,250"   => 3
  ",250"    => 3
  "-3,5"    => -35
  "-0.05"   => -1
  "-100"    => -1000
  "-100.1"  => none
  "3500"    => 35_000
  "3500.1"  => none
  "20,125"  => none
}

test "marks that make no number are refused, and not skipped over" {
  expect read_tenths(each("1,2,3", "20,5,1", "1,25,", "1.2,345", "1.250,5", "--5", "5-", ","))
    is none
}

test "a unit is left off, but only the log's own" {
  expect read_reading(each("70F", "70°", "70 °F", "70° F"), 9, :fahrenheit)
    == Reading { minute: 9, tenths: 700, written: "70" }
  expect read_reading(each("70°C", "7 0", "~70", "°F"), 9, :fahrenheit) is none
}

test "any temperature reads back, with either decimal mark" (tenths: Tenths) {
  sign = if tenths < 0 { "-" } else { "" }
  written = "{sign}{tenths.abs() / 10}{each(".", ",")}{tenths.abs() % 10}"
  expect read_reading("{written}°C", 0, :celsius) == Reading { minute: 0, tenths, written }
}

test "one question mark at the end sets a reading aside" {
  expect read_reading(each("812,5?", "812,5 ?", "812,5°C?", "812,5 ° C ?"), 9, :celsius)
    == Reading { minute: 9, tenths: 8125, written: "812,5", is_set_aside: true }
}

test "the rest of that cell has to be a reading" {
  cell = each("700??", "700? ?", "?700", "7?00", "700?°C", "hot?", "7000?", "700°F?", "-?", "?")
  expect read_reading(cell, 9, :celsius) is none
}
