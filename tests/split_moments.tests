// A date, one space and a clock time look like one Moment, so they can't be two labels.
import time { Date }
import timeline { Lane, Time }
import ./helpers { at, fit, parse_capitals, point, refusal }

fn advice(column: Int, joined: Str) -> Text {
  "line 1, column {column}: join this time to the date before it with a `T`, as in `{joined}`"
}

test "a clock time that's one space after a date is refused, whatever the step" {
  expect refusal<Moment>("1h | 2027-03-01 11:00") == advice(17, "2027-03-01T11:00")
  expect refusal<Moment>("1h | 2027-03-01 09:00") == advice(17, "2027-03-01T09:00")
  expect refusal<Moment>("  | 2027-03-01 22:00") == advice(16, "2027-03-01T22:00")
}

fn time_at(ruler: Str, column: Int) -> Moment? { parse_capitals<Moment>(ruler).time_at(column) }

test "other labels can be one space apart, and a clock time can be further from a date" {
  expect time_at("1d | 2027-03-01 2027-03-12", 11) == at<Moment>("2027-03-12")
  expect time_at("1h | 2027-03-01T00:00 17:00", 17) == at<Moment>("2027-03-01T17:00")
  expect time_at("15m | 2027-03-01 ~ 11:00", 13) == at<Moment>("2027-03-01T11:00")
  expect time_at("1h | 2027-03-01  12:00", 12) == at<Moment>("2027-03-01T12:00")
  expect time_at("1h | 2027-03-01~11:00", 11) == at<Moment>("2027-03-01T11:00")
}

// Any label is under a day's worth of these.
type Minutes = Int where 1 <= it <= 60

// The two labels agree with the step, so nothing else could be wrong with the ruler.
test "two labels are refused just when they look like one moment" (date: Date, minutes: Minutes) {
  if not (1 <= date.year < 9999) { return }
  (before, first) = (each("", "0000-01-01 ~ ", "0000-01-01~"), each("{date}", "{date}T00:00"))
  gap = each(" ", "  ", "~", " ~ ")
  midnight = date.start_of_day()
  later = midnight + (first.size + gap.size) * minutes * 1m
  whole = Time.label(later)
  clock = whole.cut('T').1 else panic("it has a clock time")
  second: Text = each(whole, clock, clock.trim_prefix("0"), "{clock}:00.0Z")
  margin = if gap.has('~') { "{minutes}m" } else { each("", "{minutes}m") }
  ruler = "{margin.pad_end(4)}| {before}{first}{gap}{second}"
  column = before.size + first.size + gap.size
  if "{first}{gap}{second}" == "{date} {second}" and second != whole {
    expect refusal<Moment>(ruler) == advice(7 + column, "{date}T{second}")
  } else {
    expect time_at(ruler, before.size) == midnight and time_at(ruler, column) == later
  }
}

// The lane `x` has A at midnight and B at 11:00, and then A at each of these times.
fn x(later: [Str]) -> Lane<Moment, Text> {
  events = [point<Moment>("A", "2027-03-01"), point<Moment>("B", "2027-03-01T11:00")].list()
  Lane { name: "x", events: events + later.map(label => point<Moment>("A", label)) }
}

test "a fitted ruler leaves such a time without a label" {
  expect fit([x(["2027-03-01T12:00"])]) == """
    1h | 2027-03-01  12:00
    x  | a----------ba----

    """
  expect fit([x([])]) == """
    1h | 2027-03-01
    x  | a----------b

    """
}

test "it keeps its column if a break comes next" {
  expect fit([x(["2027-03-05"])]) == """
    1h | 2027-03-01  ~ 2027-03-05
    x  | a----------b~~a---------

    """
}

test "a refitted ruler leaves it without a label too" {
  expect parse_capitals<Moment>("1d | 2027-03-01\nx  | a").compare([x([])]) == """
    # refitted, since the diagram has no column for 2027-03-01T11:00
    1h | 2027-03-01
    # expected
    x  | a-----------
    # actual
    x  | a----------b
    #               ^
    # x: unexpected B at 2027-03-01T11:00

    """
}
