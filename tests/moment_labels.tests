// How a Moment's labels are read, and how a fitted ruler writes them.
import time { Date, TimeOfDay }
import timeline { Event, Lane, ParseError, Time }
import ./helpers {
  a_at, at, failure, fit, fit_error, parse, parse_capitals, point, points, refusal, span,
}

// Reading one label.

test "a moment's label can be a date, a date and a time, or a time on the date before it" {
  expect Moment.read_label("2027-03-01", none) == time.parse("2027-03-01T00:00:00Z")
  expect Moment.read_label(each("2027-03-01T09:30", "2027-03-01T09:30:00Z"), none)
    == time.parse("2027-03-01T09:30:00Z")
  expect Time.label(Moment.epoch() - 1us) == "1969-12-31T23:59:59.999999"
  expect Moment.read_label("21:15", Moment.epoch() - 5h) == time.parse("1969-12-31T21:15:00Z")
  expect Moment.read_label(each("09:30", "2027-02-29", "2027-03-01T09:30+01:00"), none) is none
}

test "a moment outside the calendar isn't named as one inside it" {
  expect Time.label(Moment.from_seconds(300_000_000_000)) == "1970-01-01 + 300000000000000000us"
}

// Clock times, which take their date from the label before and can run past midnight.

test "a moment's short label has the date of the label just before it, if it's later in the day" {
  diagram = parse<Moment>("1m | 2027-03-01T09:00 ~ 2027-03-05T09:00 ~ 14:00 ~ 15:00")
  expect diagram.time_at(38) == time.parse("2027-03-05T14:00:00Z")
  expect diagram.time_at(46) == time.parse("2027-03-05T15:00:00Z")
}

test "a moment's short label moves on to the next day, but no further" {
  expect parse<Moment>("1h | 2027-03-01T09:00 02:00").time_at(17)
    == time.parse("2027-03-02T02:00:00Z")
  expect refusal<Moment>("2h | 2027-03-01T09:00 19:00")
    == "line 1, column 23: this label contradicts the scale, which puts 2027-03-02T19:00 here"
  expect refusal<Moment>("2h | 2027-03-01T22:00 08:00")
    == "line 1, column 23: this label contradicts the scale, which puts 2027-03-03T08:00 here"
}

fn night_shift(end: Str) -> Lane<Moment, Text> {
  Lane { name: "ann", intervals: [span("A", "2027-03-01T22:00", end)] }
}

test "a clock time that's earlier in the day than the label before is on the next day" {
  expect parse_capitals<Moment>("""
    1h  | 2027-03-01T14:00  08:00   16:00
    ann | --------[a------)---------b----
    """).lanes
    == [Lane { ..night_shift("2027-03-02T06:00"), events: [point("B", "2027-03-02T16:00")] }]
}

test "an earlier or equal clock time is on the next day after a break, and at the end of a year" {
  expect parse_capitals<Moment>("""
    15m | 2027-12-31T22:00 ~ 06:00 ~ 06:00
    x   | a----------------~~a-----~~a----
    """).lanes
    == [points<Moment>("2027-12-31T22:00 2028-01-01T06:00 2028-01-02T06:00")]
}

test "two labels on either side of midnight show the step" {
  expect parse_capitals<Moment>("""
        | 2027-03-01T23:50    00:10
    x   | ----------a---------b----
    """).lanes
    == [
      Lane { name: "x", events: [point("A", "2027-03-02T00:00"), point("B", "2027-03-02T00:10")] },
    ]
}

test "the first label needs its date, and a ruler of times of day ends at midnight" {
  expect parse_capitals<Moment>("1h | 22:00   06:00") fails ParseError {
    column: 6,
    problem: :bad_label("22:00"),
    ..,
  }

  expect parse_capitals<TimeOfDay>("1h | 22:00   06:00") fails ParseError {
    column: 14,
    problem: :off_scale(none),
    ..,
  }

  expect parse_capitals<TimeOfDay>(
    each("1m | 22:00 ~ 06:00", "1m | 22:00 ~ 22:00")
  ) fails ParseError { problem: :not_later(some("22:05")), .. }
}

// The time of a label that follows another, after a break.
fn after(first: Str, label: Str) -> Text {
  diagram = parse_capitals<Moment>("1us | {first} ~ {label}")
  Time.label(diagram.time_at(first.size + 3) else panic("a label's column has a time"))
}

test after {
  "2027-02-28T22:00", "6:00"            => "2027-03-01T06:00"
  "2028-02-28T22:00", "06:00Z"          => "2028-02-29T06:00"
  "1969-12-30T22:00", "06:00"           => "1969-12-31T06:00"
  "1969-12-31T22:00", "00:00"           => "1970-01-01T00:00"
  "2027-03-01", "00:00"                 => "2027-03-02T00:00"
  "2027-03-01T22:00", "21:59:59.999999" => "2027-03-02T21:59:59.999999"
  "2027-03-01T22:00", "22:00:00.001"    => "2027-03-01T22:00:00.001"
}

test "a label that has a date never moves, and nor does a clock time that the columns have passed" {
  label = each("2027-03-01T06:00", "2027-03-01T22:00", "2027-03-01", "23:00", "06:00")
  expect parse_capitals<Moment>("1h | 2027-03-01T22:00 ~ {label}") fails ParseError {
    problem: :not_later(some("2027-03-02T14:00")),
    ..,
  }
}

test "a clock time can pass the year 9999, but not the last Moment" {
  expect parse_capitals<Moment>("1m | 9999-12-31T22:00 ~ 06:00").time_at(19)
    == at<Moment>("9999-12-31T22:00") + 8h
  last = Moment.checked_from_micros(1 << 59) else panic("it's the last moment")
  expect Moment.read_label("00:00", last - 1us) is none
}

// A date, one space and a clock time look like one Moment, so they can't be two labels.

fn advice(column: Int, joined: Str) -> Text {
  "line 1, column {column}: join this time to the date before it with a `T`, as in `{joined}`"
}

test "a clock time that's one space after a date is refused, whatever the step" {
  expect refusal<Moment>("1h | 2027-03-01 11:00") == advice(17, "2027-03-01T11:00")
  expect refusal<Moment>("1h | 2027-03-01 09:00") == advice(17, "2027-03-01T09:00")
  expect refusal<Moment>("  | 2027-03-01 22:00") == advice(16, "2027-03-01T22:00")
}

fn time_at(ruler: Str, column: Int) -> Moment? { parse_capitals<Moment>(ruler).time_at(column) }

test "two dates can be one space apart, and a clock time can be further from a date" {
  expect time_at("1d | 2027-03-01 2027-03-12", 11) == at<Moment>("2027-03-12")
  expect time_at("1h | 2027-03-01T00:00 17:00", 17) == at<Moment>("2027-03-01T17:00")
  expect time_at("15m | 2027-03-01 ~ 11:00", 13) == at<Moment>("2027-03-01T11:00")
  expect time_at("1h | 2027-03-01  12:00", 12) == at<Moment>("2027-03-01T12:00")
  expect time_at("1h | 2027-03-01~11:00", 11) == at<Moment>("2027-03-01T11:00")
}

// Any label is under a day's worth of these.
type Minutes = Int where 1 <= it <= 60

// The two labels agree with the step, so nothing else could be wrong with the ruler.
test "two labels are refused just when they look like one moment" (date: Date, minutes: Minutes) {
  if not (1 <= date.year < 9999) { return }
  (before, first) = (each("", "0000-01-01 ~ ", "0000-01-01~"), each("{date}", "{date}T00:00"))
  gap = each(" ", "  ", "~", " ~ ")
  midnight = date.start_of_day()
  later = midnight + (first.size + gap.size) * minutes * 1m
  whole = Time.label(later)
  clock = whole.cut('T').1 else panic("it has a clock time")
  second: Text = each(whole, clock, clock.trim_prefix("0"), "{clock}:00.0Z")
  margin = if gap.has('~') { "{minutes}m" } else { each("", "{minutes}m") }
  ruler = "{margin.pad_end(4)}| {before}{first}{gap}{second}"
  column = before.size + first.size + gap.size
  if "{first}{gap}{second}" == "{date} {second}" and second != whole {
    expect refusal<Moment>(ruler) == advice(7 + column, "{date}T{second}")
  } else {
    expect time_at(ruler, before.size) == midnight and time_at(ruler, column) == later
  }
}

// Writing labels for a fitted or a refitted ruler.

test "a moment on a fitted ruler is just its clock time, or just its date, where that will do" {
  midnight = time.parse("2027-03-01T00:00:00Z") else panic("it's a moment")
  expect Time.ruler_label(midnight, each(none, some(midnight - 1us))) == "2027-03-01"
  expect Time.ruler_label(midnight + 9h, each(none, some(midnight - 1us))) == "2027-03-01T09:00"
  expect Time.ruler_label(midnight + 1ms, none) == "2027-03-01T00:00:00.001"
  expect Time.ruler_label(midnight + 9h, midnight) == "09:00"
  expect Time.ruler_label(Moment.epoch() - 1h, Moment.epoch() - 2h) == "23:00"
}

test "a fitted ruler doesn't repeat the date just because midnight has passed" {
  bob = Lane<Moment, Text> {
    name: "bob",
    intervals: [
      span("B", "2027-03-01T14:00", "2027-03-01T22:00"),
      span("B", "2027-03-02T08:00", "2027-03-02T16:00"),
    ],
  }

  expect fit([night_shift("2027-03-02T06:00"), bob]) == """
    1h  | 2027-03-01T14:00  08:00   16:00
    ann | --------[a------)--------------
    bob | [b------)---------[b------)----

    """
}

test "a fitted label has the date after a break if that has changed, and at midnight" {
  expect fit([
    points<Moment>("2027-03-01T23:45 2027-03-02T00:04 2027-03-02T23:00 2027-03-03T01:00"),
  ]) == """
    1m | 2027-03-01T23:45   00:04 ~ 23:00 ~ 2027-03-03T01:00
    x  | a------------------a-----~~a-----~~a---------------

    """
  expect fit([points<Moment>("2027-03-01T23:40 2027-03-02T00:00 2027-03-02T00:01")]) == """
    1m | 2027-03-01T23:40    2027-03-02
    x  | a-------------------aa--------

    """
}

test "a clock time will do for a whole day after the label before, and no longer" {
  expect fit([points<Moment>("2027-03-01T09:00 2027-03-02T09:00")], "1h").lines()[0]
    == "1h | 2027-03-01T09:00        09:00"
  expect fit([points<Moment>("2027-03-01T09:00 2027-03-02T10:00")], "1h").lines()[0]
    == "1h | 2027-03-01T09:00         2027-03-02T10:00"
}

test "a fitted ruler can pass the year 9999, until a label needs its date" {
  start = at<Moment>("9999-12-31T23:45")
  var lane = points<Moment>("9999-12-31T23:45")
  for later in [19m, 1h] { lane.events.push(Event { at: start + later, value: "A" }) }
  expect fit([lane]).lines()[0] == "1m | 9999-12-31T23:45   00:04 ~ 00:45"

  lane.events.push(Event { at: start + 25h, value: "A" })
  expect fit_error([lane]).times() == [start + 25h]
}

test "a moment that's beyond the years that can be written is named, if it needs a label" {
  last = at<Moment>("9999-12-31T23:00")
  var lane = a_at([last, last + 1h])
  expect fit([lane]) == "1h | 9999-12-31T23:00\nx  | aa--------------\n"

  first = at<Moment>("0000-01-01") - 1h
  for at in [last + 100h, first, last + 101h] { lane.events.push(Event { at, value: "Z" }) }
  error = fit_error([lane])
  expect error.times() == [first, last + 100h, last + 101h] and error.obstacles.size == 3
  expect "{error}".starts_with("can't fit a ruler: no label would read back as 1970-01-01 + -")
}

test "a refitted ruler has clock times, and the lines around it keep their dates" {
  expect failure("1h  | 2027-03-01T22:00\nann | [a------)", [night_shift("2027-03-02T06:30")])
    == """
      # refitted, since the diagram has no column for 2027-03-02T06:30
      30m | 2027-03-01T22:00 06:30
      # expected
      ann | [a--------------)-----
      # actual
      ann | [a---------------)----
      #                     ^^
      # ann: missing A over [2027-03-01T22:00, 2027-03-02T06:00)
      # ann: unexpected A over [2027-03-01T22:00, 2027-03-02T06:30)

      """
}

// The lane `x` has A at midnight and B at 11:00, and then A at each of these times.
fn eleven_hours(later: [Str]) -> Lane<Moment, Text> {
  events = [point<Moment>("A", "2027-03-01"), point<Moment>("B", "2027-03-01T11:00")].list()
  Lane { name: "x", events: events + later.map(label => point<Moment>("A", label)) }
}

test "a fitted ruler leaves out a clock time that would be one space after a date" {
  expect fit([eleven_hours(["2027-03-01T12:00"])]) == """
    1h | 2027-03-01  12:00
    x  | a----------ba----

    """
  expect fit([eleven_hours([])]) == """
    1h | 2027-03-01
    x  | a----------b

    """
}

test "a clock time that's left out after a date keeps its column if a break comes next" {
  expect fit([eleven_hours(["2027-03-05"])]) == """
    1h | 2027-03-01  ~ 2027-03-05
    x  | a----------b~~a---------

    """
}

test "a refitted ruler leaves out a clock time that would be one space after a date" {
  expect parse_capitals<Moment>("1d | 2027-03-01\nx  | a").compare([eleven_hours([])]) == """
    # refitted, since the diagram has no column for 2027-03-01T11:00
    1h | 2027-03-01
    # expected
    x  | a-----------
    # actual
    x  | a----------b
    #               ^
    # x: unexpected B at 2027-03-01T11:00

    """
}
