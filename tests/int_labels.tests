// An Int label can't have a leading zero. Steps, and the labels of other types, can.
import time { TimeOfDay }
import timeline { Legend, ParseError }
import ./helpers { parse, refusal }

test "a digit for each column isn't read as one label" {
  expect refusal<Int>("1 | 0123456789\nx | --a----b--")
    == "line 1, column 5: `0123456789` has a leading zero. A label is one number, for one column"
  expect parse<Int>(each("1 | 00   05", "1 | -05")) fails ParseError { line: 1, column: 5, .. }
  expect parse<Int>("1 | 0    05") fails ParseError { line: 1, column: 10, .. }
}

test "a label with no leading zero is one number, however long it is" {
  expect parse<Int>("1 | 0    5    10").time_at(10) == 10
  expect parse<Int>("1 | 123456789").time_at(1) == 123_456_790
}

test "a step, or a label of another type, can begin with a zero" {
  expect parse<Int>("05 | 0\nx  | --").time_at(1) == 5
  expect timeline.parse<TimeOfDay, Int>("10m | 09:00 10:00", Legend([])) succeeds
  expect timeline.parse<Duration, Int>("1m | 05m", Legend([])).time_at(0) == 5m
}

test "a leading zero isn't blamed for a label that's wrong in another way" {
  label = each("09:30", "0.5", "05m", "0x10", "-+05")
  expect refusal<Int>("1 | {label}") == "line 1, column 5: can't read `{label}` as an exact time"
  expect timeline.parse<Duration, Int>("1m | {each("00", "05")}", Legend([])) fails ParseError {
    problem: :bad_label(_),
    ..,
  }
}

// The number that's written like this, but for a sign that it doesn't need.
fn number_written(label: Str) -> Int? {
  number = try label.to_int()
  if label == "{number}" or label == "+{number}" or label == "-0" { number } else { none }
}

// Tries the label first on a ruler, after a space, and just after a `~`.
fn check_label(label: Str) {
  first = Int.min_value()
  for before in ["", "{first} ~ ", "{first}~"] {
    ruler = "1 | {before}{label}"
    if number_written(label) is some(number) {
      expect parse<Int>(ruler).time_at(before.size) == number
    } else {
      expect refusal<Int>(ruler).starts_with("line 1, column {5 + before.size}: ")
    }
  }
}

test "a label is accepted just when it's a number as that's written" {
  alphabet = "+-019x".char_list()
  for size in 1..=4 {
    for code in 0..alphabet.size.pow(size) {
      check_label(
        List
          .filled_by(size, place => "{alphabet[code / alphabet.size.pow(place) % alphabet.size]}")
          .join("")
      )
    }
  }
}

test "a digit for each column is refused, however wide the ruler is" {
  label = each("", "+", "-") + "0123456789".repeat(8)[..each(2..=80)]
  check_label(label)
  expect refusal<Int>("1 | {label}").contains("`{label}` has a leading zero")
}
