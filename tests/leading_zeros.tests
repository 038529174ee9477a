// An Int label can't have a leading zero. Steps, and the labels of other types, can.
import time { TimeOfDay }
import timeline { Legend, ParseError }
import ./helpers { parse }

test "a digit for each column isn't read as one label" {
  expect parse("1 | 0123456789\nx | --a----b--") fails ParseError { line: 1, column: 5, .. }
  expect parse(each("1 | 00   05", "1 | -05")) fails ParseError { line: 1, column: 5, .. }
  expect parse("1 | 0    05") fails ParseError { line: 1, column: 10, .. }
}

test "a label with no leading zero is one number, however long it is" {
  expect parse("1 | 0    5    10").time_at(10) == 10
  expect parse("1 | 123456789").time_at(1) == 123_456_790
}

test "a step, or a label of another type, can begin with a zero" {
  expect parse("05 | 0\nx  | --").time_at(1) == 5
  expect timeline.parse<TimeOfDay, Int>("10m | 09:00 10:00", Legend([])) succeeds
  expect timeline.parse<Duration, Int>("1m | 05m", Legend([])).time_at(0) == 5m
}
