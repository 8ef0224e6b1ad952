import ./notebook

// The hours at which Top is wild, given its cells for each hour from 0.
fn wild_hours(cells: Str, longest_gap: Int = 120, scale: Scale = :celsius) -> List<Int> {
  var log = "Hours,Firebox,Top"
  for hour, cell in cells.split(' ').list() { log.add("\n{hour},{100 * hour + 100},{cell}") }

  wild_readings(notebook.read(log, scale), longest_gap).map(wild => wild.reading.minute / 60)
}

test "a reading is wild if it's over 300°C above both its neighbors, or below both" {
  for cell in ["1500", "901", "900.1", "99"] { expect wild_hours("300 400 {cell} 600 700") == [2] }
  for cell in ["500", "900", "100"] { expect wild_hours("300 400 {cell} 600 700").is_empty() }

  expect wild_hours("20 500 1000").is_empty()
}

test "in Fahrenheit, it has to be over 540 degrees from both" {
  (cell, count) = each((1541, 1), (1540, 0), (260, 0), (259, 1))
  expect wild_hours("800 {cell} 1000", scale: :fahrenheit).size == count
}

test "a reading beside a long gap isn't wild" {
  (cells, hour) = each(("100 100 200 - - 1500 600 700", 5), ("400 1500 - - 700", 1))
  expect wild_hours(cells).is_empty() and wild_hours(cells, longest_gap: 179).is_empty()
  expect wild_hours(cells, longest_gap: each(180, 240, 360)) == [hour]
}

test "nor is a section's first or last reading, or either of two slips in a row" {
  cells = each("1500 200 300", "100 200 1500", "- 1500 300", "- 1500 -", "- -", "400 1500 1600 700")
  expect wild_hours(cells).is_empty()
}

test "a set-aside reading is never wild, and no other is judged against it" {
  expect wild_hours(each("400 1500? 600", "400 1500? 500 1500? 600", "400? 1500 600")).is_empty()
  expect wild_hours("700 1650? 1700 700") == [2]
}

test "nor does it shorten the gap beside one" {
  cells = "400 500? 600? 1500 700"
  expect wild_hours(cells).is_empty() and wild_hours(cells, longest_gap: 180) == [3]
}

// The numbers of the lines that run backward, given the lines from 2 on.
fn backward_numbers(lines: Str) -> List<Int> {
  firing = notebook.read("min,A,B,Notes {lines}".replace(" ", "\n"), :celsius)
  backward_lines(firing.lines).map(line => Int(line.number))
}

test "a line is held to the one above it, and not to the latest so far" {
  expect backward_numbers("0,1 90,1 10,1 20,1") == [4]
}

test "two lines at one minute run neither backward nor forward" {
  expect backward_numbers(each("0,1 5,1 5,,2 9,1", "9,1 5,1 5,,2 0,1")).is_empty()
}

test "a line with no readings can run backward, but no line is held to it" {
  expect backward_numbers("0,1 50,-,,Rain 40,1").is_empty()
  expect backward_numbers("0,1 50,1 10,,,Rain 20,1") == [4, 5]
}

test "a note of several lines doesn't put the numbers below it out" {
  expect backward_numbers("0,1,2,\"Lit Rain Wind\" 50,1 10,1") == [6]
}
