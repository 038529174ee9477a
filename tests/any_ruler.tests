// Reads generated rulers in each type of time, and rows that are written beneath them.
import time { Date, TimeOfDay }
import timeline { Diagram, Event, Hold, Interval, Lane, ParseError }
import ./helpers { Color, colors }
import ./plans { Counted, Plan, label, write_ruler }

fn parse<T: Counted>(text: Str) -> Diagram<T, Color> { timeline.parse<T, Color>(text, colors()) }

fn check_columns<T: Counted>(plan: Plan) {
  ruler = write_ruler<T>(plan)
  diagram = parse<T>(ruler.text())
  for column in -2..ruler.counts.size + 2 {
    expect diagram.time_at(column) == ruler.time_at<T>(column)
  }
}

test "each column has the time that the labels give it" (plan: Plan) {
  check_columns<Int>(plan)
  check_columns<Duration>(plan)
  check_columns<TimeOfDay>(plan)
  check_columns<Date>(plan)
  check_columns<Moment>(plan)
}

fn check_wrong_label<T: Counted>(plan: Plan, error: Int) {
  ruler = write_ruler<T>(plan)
  follower = ruler.follower else return
  right = T.at(follower.count) else panic("a label is a time")
  if T.at(follower.count + error) is none { return }
  before = ruler.labels.char_list()[..follower.column].map(char => "{char}").join("")
  wrong = label<T>(follower.count + error, follower.previous)
  _ = parse<T>(ruler.line(ruler.margin, '|', before + wrong)) catch ParseError(refusal) {
    expect refusal == ParseError {
      line: 1,
      column: 22 + plan.indent + follower.column,
      problem: :off_scale(right.label()),
    }

    return
  }

  expect false
}

test "a label that's out by the smallest unit is refused" (plan: Plan, is_late: Bool) {
  error = if is_late { 1 } else { -1 }
  check_wrong_label<Int>(plan, error)
  check_wrong_label<Duration>(plan, error)
  check_wrong_label<TimeOfDay>(plan, error)
  check_wrong_label<Date>(plan, error)
  check_wrong_label<Moment>(plan, error)
}

// Puts an event, an interval and a held value in the same two columns, each in a lane of its own.
fn check_rows<T: Counted>(plan: Plan, one: u8, other: u8) {
  ruler = write_ruler<T>(plan)
  timed = ruler.timed<T>()
  (left, from) = timed[min(one % timed.size, other % timed.size)]
  (right, to) = timed[max(one % timed.size, other % timed.size)]
  if left == right { return }
  before = " ".repeat(left)
  between = right - left - 1
  rows = [
    ruler.line("bell", '|', "{before}a{"-".repeat(between)}b"),
    ruler.line("room [c]", '|', "{before}({"-".repeat(between)}]"),
    ruler.line("light", '=', "{before}a{"=".repeat(between)}-"),
  ]

  expect parse<T>(ruler.text() + rows.join("")).lanes == [
    Lane<T, Color> {
      name: "bell",
      events: [Event { at: from, value: :amber }, Event { at: to, value: :blue }],
    },
    Lane {
      name: "room",
      intervals: [Interval { start: :open(from), end: :closed(to), value: :crimson }],
    },
    Lane { name: "light", holds: [Hold { from, until: to, value: :amber }] },
  ]

  for at, row in rows {
    for slipped in [" {row}", "{row[..19]}{row[20..]}"] {
      text = ruler.text() + rows[..at].join("") + slipped + rows[at + 1..].join("")
      expect parse<T>(text) fails ParseError { problem: :misaligned, .. }
    }
  }
}

test "marks in one column have its time in every lane, unless a row has slipped" (
  plan: Plan,
  one: u8,
  other: u8,
) {
  check_rows<Int>(plan, one, other)
  check_rows<Duration>(plan, one, other)
  check_rows<TimeOfDay>(plan, one, other)
  check_rows<Date>(plan, one, other)
  check_rows<Moment>(plan, one, other)
}
