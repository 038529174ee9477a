// Rulers of Moments that run past midnight on clock times alone.
import time { TimeOfDay }
import timeline { Diagram, Lane, ParseError, Time }
import ./helpers { at, capitals, point, span }

fn parse<T: Time>(text: Str) -> Diagram<T, Text> { timeline.parse<T, Text>(text, capitals()) }

// A lane with A at each of these times.
fn job(labels: Str) -> Lane<Moment, Text> {
  Lane { name: "job", events: labels.words().map(label => point<Moment>("A", label)) }
}

fn night_shift(end: Str) -> Lane<Moment, Text> {
  Lane { name: "ann", intervals: [span("A", "2027-03-01T22:00", end)] }
}

test "a clock time that's earlier in the day than the label before is on the next day" {
  expect parse<Moment>("""
    1h  | 2027-03-01T14:00  08:00   16:00
    ann | --------[a------)---------b----
    """).lanes
    == [Lane { ..night_shift("2027-03-02T06:00"), events: [point("B", "2027-03-02T16:00")] }]
}

test "so is the same clock time, after a break too, and at the end of a year" {
  expect parse<Moment>("""
    15m | 2027-12-31T22:00 ~ 06:00 ~ 06:00
    job | a----------------~~a-----~~a----
    """).lanes
    == [job("2027-12-31T22:00 2028-01-01T06:00 2028-01-02T06:00")]
}

test "two labels on either side of midnight show the step" {
  expect parse<Moment>("""
        | 2027-03-01T23:50    00:10
    job | ----------a---------b----
    """).lanes
    == [
      Lane {
        name: "job",
        events: [point("A", "2027-03-02T00:00"), point("B", "2027-03-02T00:10")],
      },
    ]
}

test "the first label still needs its date, and a time of day still ends at midnight" {
  expect parse<Moment>("1h | 22:00   06:00") fails ParseError {
    column: 6,
    problem: :bad_label("22:00"),
    ..,
  }

  expect parse<TimeOfDay>("1h | 22:00   06:00") fails ParseError {
    column: 14,
    problem: :off_scale(none),
    ..,
  }

  expect parse<TimeOfDay>(each("1m | 22:00 ~ 06:00", "1m | 22:00 ~ 22:00")) fails ParseError {
    problem: :not_later,
    ..,
  }
}

// The time of a label that follows another, after a break.
fn after(first: Str, label: Str) -> Text {
  diagram = parse<Moment>("1us | {first} ~ {label}")
  Time.label(diagram.time_at(first.size + 3) else panic("a label's column has a time"))
}

test after {
  "2027-02-28T22:00", "6:00"            => "2027-03-01T06:00"
  "2028-02-28T22:00", "06:00Z"          => "2028-02-29T06:00"
  "1969-12-30T22:00", "06:00"           => "1969-12-31T06:00"
  "1969-12-31T22:00", "00:00"           => "1970-01-01T00:00"
  "2027-03-01", "00:00"                 => "2027-03-02T00:00"
  "2027-03-01T22:00", "21:59:59.999999" => "2027-03-02T21:59:59.999999"
  "2027-03-01T22:00", "22:00:00.001"    => "2027-03-01T22:00:00.001"
}

test "a label that has a date never moves, and nor does a clock time that the columns have passed" {
  label = each("2027-03-01T06:00", "2027-03-01T22:00", "2027-03-01", "23:00", "06:00")
  expect parse<Moment>("1h | 2027-03-01T22:00 ~ {label}") fails ParseError {
    problem: :not_later,
    ..,
  }
}

test "a clock time can pass the year 9999, but not the last Moment" {
  expect parse<Moment>("1m | 9999-12-31T22:00 ~ 06:00").time_at(19)
    == at<Moment>("9999-12-31T22:00") + 8h
  last = Moment.checked_from_micros(1 << 59) else panic("it's the last moment")
  expect Moment.read_label("00:00", last - 1us) is none
}
