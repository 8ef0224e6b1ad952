// Reads written numbers exactly, with no floating point between the digits and their value.

// No temperature or time comes near this, so a larger number needn't be read.
const largest_whole = 1_000_000_000_000

// How many of the units that are counted make one whole, such as 10 tenths or 60 minutes.
pub type Units = Int where 1 <= it <= 60

pub spec fn are_digits(text: [u8]) -> Bool {
  every byte in text { '0' <= byte <= '9' }
}

// What the digits before and after a decimal mark come to, to the nearest unit. A half rounds up.
pub spec fn value_of_parts(whole: [u8], fraction: [u8], units: Int) -> Int? {
  if whole.size + fraction.size == 0 or not are_digits(whole) or not are_digits(fraction) {
    return none
  }

  halves = 2 * units * value_of_digits(fraction, 10) / 10.power(fraction.size)
  units * value_of_digits(whole, 10) + (halves + 1) / 2
}

// The same for a number such as 12, 12.5 or .5.
pub spec fn value_of(text: [u8], units: Int) -> Int? {
  (whole, fraction) = text.cut('.')
  value_of_parts(whole, fraction else [], units)
}

// Whether it's written as a number, even one that's too large to read.
pub fn is_number(text: Str) -> Bool {
  claim result == (value_of(text, 1) is not none)

  (whole, after_point) = text.cut('.')
  fraction = after_point else ""
  whole.size + fraction.size > 0
    and whole.bytes.all(byte => byte.is_digit())
    and fraction.bytes.all(byte => byte.is_digit())
}

pub fn read(text: Str, units: Units) -> Int? {
  claim if result is some(count) { count >= 0 and value_of(text, units) == count }
  claim if value_of(text, units) is some(count) and count <= largest_whole { result == count }

  (whole, fraction) = text.cut('.')
  read_parts(whole, fraction else "", units)
}

pub fn read_parts(whole: Str, fraction: Str, units: Units) -> Int? {
  claim if result is some(count) {
    count >= 0 and value_of_parts(whole, fraction, units) == count
  }

  claim if value_of_parts(whole, fraction, units) is some(count) and count <= largest_whole {
    result == count
  }

  wholes = if whole.is_empty() and not fraction.is_empty() { 0 } else { try whole.parse_digits(10) }
  if wholes > largest_whole or not fraction.bytes.all(byte => byte.is_digit()) { return none }
  units * wholes + (share_of(2 * units, fraction) + 1) / 2
}

// Multiplies by a decimal fraction of any length, from its last digit, and rounds down.
fn share_of(amount: Int, fraction: [u8]) -> Int {
  proved require amount >= 0 and are_digits(fraction)
  claim result >= 0 and result == amount * value_of_digits(fraction, 10) / 10.power(fraction.size)

  var carry = 0
  for i, digit in reverse fraction {
    invariant carry >= 0
    invariant amount * value_of_digits(fraction, 10) / 10.power(fraction.size)
      == (amount * value_of_digits(fraction[..i], 10) + carry) / 10.power(i)

    carry = (amount * (digit - '0') + carry) / 10
  }

  carry
}
