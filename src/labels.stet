// Reads and writes the lengths of time and the clock times on a ruler, in microseconds.
//
// std's parsers drop whatever is finer than their types can hold. These return none instead, since
// a label that was rounded would give its column a time that nobody wrote.
import time

pub const micros_per_day = 24 * 60 * 60 * 1_000_000

table micros_per(unit: Str) -> Int? {
  "w"          => 7 * micros_per_day
  "d"          => micros_per_day
  "h"          => 60 * 60 * 1_000_000
  "m" or "min" => 60 * 1_000_000
  "s"          => 1_000_000
  "ms"         => 1000
  "us" or "µs" => 1
  else         => none
}

const numeric = ascii_set("0123456789.")

// Reads a length such as 0, 250ms, -1.5s or 1h30m. Its units go from largest to smallest.
pub fn read_length(text: Str) -> Int? {
  if text == "0" { return 0 }
  var rest = text.trim_prefix("-"), total = 0, last_unit = Int.max_value()
  if rest.is_empty() { return none }
  while not rest.is_empty() {
    decreases rest.size

    number_end = rest.skip(0, numeric)
    if number_end == 0 { return none }
    after_number = rest[number_end..]
    unit_end = after_number.find_in(numeric) else after_number.size
    unit = try micros_per(after_number[..unit_end])
    if unit >= last_unit { return none }
    total = try total.checked_add(try scaled(rest[..number_end], unit))
    last_unit = unit
    rest = after_number[unit_end..]
  }

  if text.starts_with("-") { total.checked_mul(-1) } else { total }
}

// Writes a length in whole units, from largest to smallest, and leaves out those that are zero.
pub fn write_length(micros: Int) -> Text {
  if micros == 0 { return "0" }
  var text: Text = if micros < 0 { "-" } else { "" }, rest = i128(micros).abs()
  for name in ["w", "d", "h", "m", "s", "ms", "us"] {
    unit = micros_per(name) else panic("each of these is a unit")
    if rest >= unit { text.add("{rest / unit}{name}") }
    rest %= unit
  }

  text
}

// Reads a time such as 9:30, 09:30:15 or 09:30:15.25, counted from midnight.
pub fn read_clock(text: Str) -> Int? {
  (whole, fraction) = text.cut('.')
  clock = try time.TimeOfDay.parse(if whole.find(':') == 1 { "0{whole}" } else { whole })
  micros = clock.ms_since_midnight() * 1000
  digits = fraction else return micros

  // Only seconds can have a fraction.
  if whole.count(":") != 2 { return none }
  micros.checked_add(try scaled("0.{digits}", 1_000_000))
}

// Writes a time that's counted from midnight, without the zeros at its end.
pub fn write_clock(micros: Int) -> Text {
  seconds = micros / 1_000_000
  fraction = micros % 1_000_000
  var text = "{(seconds / 3600).zero_pad(2)}:{(seconds / 60 % 60).zero_pad(2)}"
  if seconds % 60 != 0 or fraction != 0 { text.add(":{(seconds % 60).zero_pad(2)}") }
  if fraction != 0 { text.add(".{fraction.zero_pad(6)}".trim_chars("0")) }
  text
}

// Multiplies a decimal number by a unit. Returns none unless the product is whole and fits an Int.
fn scaled(number: Str, unit: Int) -> Int? {
  (whole, fraction) = number.cut('.')
  if fraction == "" { return none }

  // This is long multiplication from the last digit, so any number of digits is exact.
  var carry = 0
  for digit in (fraction else "").bytes.reversed() {
    value = try digit.to_digit(10)
    tenths = try carry.checked_add(try unit.checked_mul(Int(value)))
    if tenths % 10 != 0 { return none }
    carry = tenths / 10
  }

  count = try whole.bytes.parse_digits(10)
  carry.checked_add(try count.checked_mul(unit))
}
