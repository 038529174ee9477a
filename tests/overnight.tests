// Rulers of Moments that run past midnight on clock times alone.
import time { TimeOfDay }
import timeline { Event, Lane, ParseError, Time }
import ./helpers { at, failure, fit, fit_error, parse_capitals, point, points, span }

fn night_shift(end: Str) -> Lane<Moment, Text> {
  Lane { name: "ann", intervals: [span("A", "2027-03-01T22:00", end)] }
}

test "a clock time that's earlier in the day than the label before is on the next day" {
  expect parse_capitals<Moment>("""
    1h  | 2027-03-01T14:00  08:00   16:00
    ann | --------[a------)---------b----
    """).lanes
    == [Lane { ..night_shift("2027-03-02T06:00"), events: [point("B", "2027-03-02T16:00")] }]
}

test "so is the same clock time, after a break too, and at the end of a year" {
  expect parse_capitals<Moment>("""
    15m | 2027-12-31T22:00 ~ 06:00 ~ 06:00
    x   | a----------------~~a-----~~a----
    """).lanes
    == [points<Moment>("2027-12-31T22:00 2028-01-01T06:00 2028-01-02T06:00")]
}

test "two labels on either side of midnight show the step" {
  expect parse_capitals<Moment>("""
        | 2027-03-01T23:50    00:10
    x   | ----------a---------b----
    """).lanes
    == [
      Lane { name: "x", events: [point("A", "2027-03-02T00:00"), point("B", "2027-03-02T00:10")] },
    ]
}

test "the first label still needs its date, and a time of day still ends at midnight" {
  expect parse_capitals<Moment>("1h | 22:00   06:00") fails ParseError {
    column: 6,
    problem: :bad_label("22:00"),
    ..,
  }

  expect parse_capitals<TimeOfDay>("1h | 22:00   06:00") fails ParseError {
    column: 14,
    problem: :off_scale(none),
    ..,
  }

  expect parse_capitals<TimeOfDay>(
    each("1m | 22:00 ~ 06:00", "1m | 22:00 ~ 22:00")
  ) fails ParseError { problem: :not_later(some("22:05")), .. }
}

// The time of a label that follows another, after a break.
fn after(first: Str, label: Str) -> Text {
  diagram = parse_capitals<Moment>("1us | {first} ~ {label}")
  Time.label(diagram.time_at(first.size + 3) else panic("a label's column has a time"))
}

test after {
  "2027-02-28T22:00", "6:00"            => "2027-03-01T06:00"
  "2028-02-28T22:00", "06:00Z"          => "2028-02-29T06:00"
  "1969-12-30T22:00", "06:00"           => "1969-12-31T06:00"
  "1969-12-31T22:00", "00:00"           => "1970-01-01T00:00"
  "2027-03-01", "00:00"                 => "2027-03-02T00:00"
  "2027-03-01T22:00", "21:59:59.999999" => "2027-03-02T21:59:59.999999"
  "2027-03-01T22:00", "22:00:00.001"    => "2027-03-01T22:00:00.001"
}

test "a label that has a date never moves, and nor does a clock time that the columns have passed" {
  label = each("2027-03-01T06:00", "2027-03-01T22:00", "2027-03-01", "23:00", "06:00")
  expect parse_capitals<Moment>("1h | 2027-03-01T22:00 ~ {label}") fails ParseError {
    problem: :not_later(some("2027-03-02T14:00")),
    ..,
  }
}

test "a clock time can pass the year 9999, but not the last Moment" {
  expect parse_capitals<Moment>("1m | 9999-12-31T22:00 ~ 06:00").time_at(19)
    == at<Moment>("9999-12-31T22:00") + 8h
  last = Moment.checked_from_micros(1 << 59) else panic("it's the last moment")
  expect Moment.read_label("00:00", last - 1us) is none
}

test "a fitted ruler doesn't repeat the date just because midnight has passed" {
  bob = Lane<Moment, Text> {
    name: "bob",
    intervals: [
      span("B", "2027-03-01T14:00", "2027-03-01T22:00"),
      span("B", "2027-03-02T08:00", "2027-03-02T16:00"),
    ],
  }

  expect fit([night_shift("2027-03-02T06:00"), bob]) == """
    1h  | 2027-03-01T14:00  08:00   16:00
    ann | --------[a------)--------------
    bob | [b------)---------[b------)----

    """
}

test "it has the date after a break if that has changed, and at midnight" {
  expect fit([
    points<Moment>("2027-03-01T23:45 2027-03-02T00:04 2027-03-02T23:00 2027-03-03T01:00"),
  ]) == """
    1m | 2027-03-01T23:45   00:04 ~ 23:00 ~ 2027-03-03T01:00
    x  | a------------------a-----~~a-----~~a---------------

    """
  expect fit([points<Moment>("2027-03-01T23:40 2027-03-02T00:00 2027-03-02T00:01")]) == """
    1m | 2027-03-01T23:40    2027-03-02
    x  | a-------------------aa--------

    """
}

test "a clock time will do for a whole day after the label before, and no longer" {
  expect fit([points<Moment>("2027-03-01T09:00 2027-03-02T09:00")], "1h").lines()[0]
    == "1h | 2027-03-01T09:00        09:00"
  expect fit([points<Moment>("2027-03-01T09:00 2027-03-02T10:00")], "1h").lines()[0]
    == "1h | 2027-03-01T09:00         2027-03-02T10:00"
}

test "a fitted ruler can pass the year 9999, until a label needs its date" {
  start = at<Moment>("9999-12-31T23:45")
  var lane = points<Moment>("9999-12-31T23:45")
  for later in [19m, 1h] { lane.events.push(Event { at: start + later, value: "A" }) }
  expect fit([lane]).lines()[0] == "1m | 9999-12-31T23:45   00:04 ~ 00:45"

  lane.events.push(Event { at: start + 25h, value: "A" })
  expect fit_error([lane]).times() == [start + 25h]
}

test "a refitted ruler has clock times too, and the lines around it keep their dates" {
  expect failure("1h  | 2027-03-01T22:00\nann | [a------)", [night_shift("2027-03-02T06:30")])
    == """
      # refitted, since the diagram has no column for 2027-03-02T06:30
      30m | 2027-03-01T22:00 06:30
      # expected
      ann | [a--------------)-----
      # actual
      ann | [a---------------)----
      #                     ^^
      # ann: missing A over [2027-03-01T22:00, 2027-03-02T06:00)
      # ann: unexpected A over [2027-03-01T22:00, 2027-03-02T06:30)

      """
}
