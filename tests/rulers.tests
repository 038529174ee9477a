import time { Date, TimeOfDay }
import timeline { ParseError, Time }
import ./helpers { parse, refusal }

// The time of each column, with `~` for one that has none.
fn columns<T: Time>(ruler: Str, count: Size) -> Text {
  diagram = parse<T>(ruler)
  List.filled_by(count, column => diagram.time_at(column).map(at => at.label()) else "~").join(" ")
}

test "the step is written in the margin, or comes from two labels" {
  expect columns<Int>(each("5 | -5 10", "| -5 10", "  |-5 10", "5|   -5 10 # ms"), 6)
    == "-5 0 5 10 15 ~"
}

test "a break skips to the next label, and the step stays the same" {
  expect columns<Int>("| 0 4 ~ 101 109", 11) == "0 2 4 6 ~ ~ 101 103 105 107 109"
  expect columns<Int>("| 0~~50 53", 7) == "0 ~ ~ 50 51 52 53"
}

test "the step is never worked out across a break, wherever that is" {
  gap = each(1..12)
  ruler = "| 0{" ".repeat(gap)}~ 900 908"
  expect columns<Int>(ruler, gap + 9).ends_with(" {gap * 2} ~ ~ 900 902 904 906 908 910")
  expect parse<Int>("| 0{" ".repeat(gap)}~ {gap + 3}") fails ParseError {
    problem: :missing_step,
    ..,
  }
}

test "each type of time has its own labels" {
  expect columns<Duration>("| 0   1s", 3) == "0s 250ms 500ms"
  expect columns<TimeOfDay>("| 9:00  10:30", 3) == "09:00 09:15 09:30"
  expect columns<Date>("1d | 2028-02-28", 3) == "2028-02-28 2028-02-29 2028-03-01"
  expect columns<Moment>("| 2027-03-01  12:00", 2) == "2027-03-01T00:00 2027-03-01T01:00"
}

test "columns past the last time of the type have none" {
  expect columns<TimeOfDay>("1h | 22:00", 3) == "22:00 23:00 ~"
  expect columns<Int>("1 | 9223372036854775807", 2) == "9223372036854775807 ~"
}

test "a label that contradicts the scale is refused, with the time that belongs there" {
  expect refusal<TimeOfDay>("| 09:00   10:00   11:30")
    == "line 1, column 19: this label contradicts the scale, which puts 11:00 here"
  expect parse<Int>("5 | 0   21") fails ParseError {
    line: 1,
    column: 9,
    problem: :off_scale(some("20")),
  }

  expect parse<Int>("| 0 2 ~ 10  20") fails ParseError { problem: :off_scale(_), .. }
  expect parse<TimeOfDay>("1h | 22:00 04:00") fails ParseError { problem: :off_scale(none), .. }
}

test "time can't stand still or go back" {
  // The last has a column at 3, just before its break.
  expect parse<Int>(each("| 5 5", "| 5 3", "| 0 2 ~ 1", "| 0 2 ~ 3")) fails ParseError {
    problem: :not_later(_),
    ..,
  }

  expect parse<Int>(each("0 | 5", "-1 | 5", "x | 5")) fails ParseError { problem: :bad_step(_), .. }
}

const too_early = "this label has to be later than every column to its left"

test "a label that's too early after a break is told what time the columns reach" {
  expect refusal<Moment>("1h | 2027-03-01T22:00 ~ 06:00")
    == "line 1, column 25: {too_early}, and those reach 2027-03-02T14:00"
  expect refusal<Int>("10 | 100 ~ 130") == "line 1, column 12: {too_early}, and those reach 130"
  expect refusal<Int>("10 | 100 ~ 131") == "accepted"
}

test "an early label is told no time if the column before its break has none, or with no break" {
  expect refusal<TimeOfDay>("1h | 22:00 ~ 23:00") == "line 1, column 14: {too_early}"
  expect refusal<Int>("| 5 3") == "line 1, column 5: {too_early}"
  expect refusal<Int>("| 0 ~ 5 3") == "line 1, column 9: {too_early}"
}

test "a step is never guessed or rounded" {
  expect parse<Int>(each("| 0", "| 0 ~ 9")) fails ParseError { problem: :missing_step, .. }
  expect parse<Duration>("| 0  1s") fails ParseError { problem: :uneven_step, .. }
  expect parse<Int>("| -9223372036854775808 9223372036854775807") fails ParseError {
    problem: :uneven_step,
    ..,
  }
}

test "a malformed ruler is refused" {
  expect parse<Int>(each("", "# nothing", "5 |", "5 = 0")) fails ParseError {
    problem: :no_ruler,
    ..,
  }

  expect parse<Int>("\n0 5") fails ParseError { line: 2, problem: :no_separator, .. }
  expect parse<Int>(each("1 | ~ 5", "1 | 5 ~")) fails ParseError { problem: :stray_break, .. }

  expect refusal<Int>("| 0 1O") == "line 1, column 5: can't read `1O` as an exact time"
  expect refusal<Int>("| 0\t5") == "line 1, column 4: U+0009 isn't one column wide"
  expect refusal<Int>("会e\u{301}\t| 0") == "line 1, column 4: U+0009 isn't one column wide"
  expect refusal<Int>("1\t| 0") == "line 1, column 2: U+0009 isn't one column wide"
}

test "a ruler of durations or moments can have a step and a break" {
  expect columns<Duration>("1.5s | 0 ~1h", 5) == "0s 1.5s ~ 1h0m0s 1h0m1.5s"
  expect columns<Moment>("30m | 2027-03-01 ~21:00", 14)
    .ends_with("2027-03-01T05:00 ~ 2027-03-01T21:00 2027-03-01T21:30")
}
