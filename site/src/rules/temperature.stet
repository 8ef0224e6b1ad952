// Reads the temperature in one cell of a log.
import ./curve { Minute, Reading, Tenths }
import ./firing { Scale }
import ./numerals { are_digits, value_of, value_of_parts }

// Whether a reading has the cell's own figures and marks, and the value that they spell, and is
// set aside just if the cell ends in a question mark.
pub spec fn is_read_from(reading: Reading, cell: [u8]) -> Bool {
  opaque
  reading.written.bytes == cell.filter(byte => is_in_numbers(byte))
    and tenths_spelled(reading.written) == reading.tenths
    and reading.is_set_aside == (cell.last() == '?')
}

spec fn is_in_numbers(byte: u8) -> Bool { byte is '0'..='9' | '-' | '.' | ',' }

spec fn tenths_spelled(written: [u8]) -> Int? {
  if written.first() == '-' {
    -(try unsigned_tenths(written[1..]))
  } else {
    unsigned_tenths(written)
  }
}

// A comma marks the thousands in 1,250, and the decimals in 812,5 and in 0,250.
spec fn unsigned_tenths(number: [u8]) -> Int? {
  (before, some(after)) = number.cut(',') else return value_of(number, 10)
  if are_digits(before) and value_of_digits(before, 10) > 0 and after.cut('.').0.size == 3 {
    10_000 * value_of_digits(before, 10) + (try value_of(after, 10))
  } else {
    value_of_parts(before, after, 10)
  }
}

pub fn read_reading(cell: Str, minute: Minute, scale: Scale) -> Reading? {
  claim if result is some(reading) { reading.minute == minute and is_read_from(reading, cell) }

  letter = if scale == :celsius { "C" } else { "F" }
  is_set_aside = cell.ends_with("?")
  rest: Text = if is_set_aside { without_ending(cell, "?") } else { cell }
  written = without_ending(without_ending(rest, letter), "°")
  Reading { minute, tenths: try read_tenths(written), written, is_set_aside }
}

fn without_ending(text: Str, ending: Str) -> Text {
  proved require every byte in ending.bytes { not is_in_numbers(byte) }
  claim result.bytes.filter(byte => is_in_numbers(byte))
    == text.bytes.filter(byte => is_in_numbers(byte))

  (text.strip_suffix(ending) else text).trim()
}

fn read_tenths(written: Str) -> Tenths? {
  claim if result is some(tenths) { tenths_spelled(written) == tenths }
  claim if result is not none {
    every byte in written.bytes { is_in_numbers(byte) }
  }

  claim if tenths_spelled(written) is some(tenths) and -1000 <= tenths <= 35_000 {
    result is not none
  }

  number = written.strip_prefix("-") else return Tenths.of(try read_unsigned(written))
  Tenths.of(-(try read_unsigned(number)))
}

fn read_unsigned(number: Str) -> Int? {
  claim if result is some(tenths) { unsigned_tenths(number) == tenths }
  claim if result is not none {
    every byte in number.bytes { is_in_numbers(byte) }
  }

  claim if unsigned_tenths(number) is some(tenths) and tenths <= 35_000 { result is not none }

  (before, some(after)) = number.cut(',') else return numerals.read(number, 10)
  thousands = if before.is_empty() { 0 } else { try before.parse_digits(10) }
  if thousands == 0 or after.cut('.').0.size != 3 { return numerals.read_parts(before, after, 10) }
  (try thousands.checked_mul(10_000)).checked_add(try numerals.read(after, 10))
}
