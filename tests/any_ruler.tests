// Reads generated rulers in each type of time, and reads and draws rows beneath them.
import time { Date, TimeOfDay }
import timeline { DrawError, DrawProblem, Event, Hold, Interval, Lane, ParseError }
import ./helpers { Color, parse }
import ./plans { Counted, Few, Plan, label, write_ruler }
import ./sketches { Sketch, ends_in, in_order, lane_at, times_in }

fn check_columns<T: Counted>(plan: Plan) {
  ruler = write_ruler<T>(plan)
  diagram = parse<T>(ruler.text())
  for column in -2..ruler.counts.size + 2 {
    expect diagram.time_at(column) == ruler.time_at<T>(column)
  }
}

test "each column has the time that the labels give it" (plan: Plan) {
  check_columns<Int>(plan)
  check_columns<Duration>(plan)
  check_columns<TimeOfDay>(plan)
  check_columns<Date>(plan)
  check_columns<Moment>(plan)
}

fn check_wrong_label<T: Counted>(plan: Plan, error: Int) {
  ruler = write_ruler<T>(plan)
  follower = ruler.follower else return
  right = T.at(follower.count) else panic("a label is a time")
  if T.at(follower.count + error) is none { return }
  before = ruler.labels.char_list()[..follower.column].map(char => "{char}").join("")
  wrong = label<T>(plan, follower.count + error, follower.previous)
  expect parse<T>(ruler.line(ruler.margin, '|', before + wrong)) fails ParseError(found)
    and found == ParseError {
      line: 1,
      column: 22 + plan.indent + follower.column,
      problem: :off_scale(right.label()),
    }
}

test "a label that's out by the smallest unit is refused" (plan: Plan, is_late: Bool) {
  error = if is_late { 1 } else { -1 }
  check_wrong_label<Int>(plan, error)
  check_wrong_label<Duration>(plan, error)
  check_wrong_label<TimeOfDay>(plan, error)
  check_wrong_label<Date>(plan, error)
  check_wrong_label<Moment>(plan, error)
}

// Ends the ruler with one more break, which has `spaces` before it, and one more label.
fn check_early_label<T: Counted>(plan: Plan, spaces: Few, skip: Str) {
  ruler = write_ruler<T>(plan)
  some(some(last)) = ruler.counts.last() else panic("a label's columns are counted")
  reached = last + spaces * T.steps()[plan.step]
  before = ruler.labels + " ".repeat(spaces) + skip
  reach = T.at(reached).map(at => ", and those reach {at.label()}") else ""
  column = 22 + plan.indent + before.char_count()
  for count in [T.starts()[plan.start], last, reached, reached + 1] {
    if T.at(count) is none { continue }
    text = ruler.line(ruler.margin, '|', before + label<T>(plan, count, none))
    _ = parse<T>(text) catch error {
      expect count <= reached
      expect "{error}"
        == "line 1, column {column}: "
          + "this label has to be later than every column to its left{reach}"
      continue
    }

    expect count > reached
  }
}

test "a label that's too early after a break is told just the time that it has to pass" (
  plan: Plan,
  spaces: Few,
) {
  skip = each("~", "~ ", "~~ ~  ")
  check_early_label<Int>(plan, spaces, skip)
  check_early_label<Duration>(plan, spaces, skip)
  check_early_label<TimeOfDay>(plan, spaces, skip)
  check_early_label<Date>(plan, spaces, skip)
  check_early_label<Moment>(plan, spaces, skip)
}

// Puts an event, an interval and a held value in the same two columns, each in a lane of its own.
fn check_rows<T: Counted>(plan: Plan, one: u8, other: u8) {
  ruler = write_ruler<T>(plan)
  timed = ruler.timed<T>()
  (left, from) = timed[min(one % timed.size, other % timed.size)]
  (right, to) = timed[max(one % timed.size, other % timed.size)]
  if left == right { return }
  before = " ".repeat(left)
  between = right - left - 1
  rows = [
    ruler.line("bell", '|', "{before}a{"-".repeat(between)}b"),
    ruler.line("room [c]", '|', "{before}({"-".repeat(between)}]"),
    ruler.line("light", '=', "{before}a{"=".repeat(between)}-"),
  ]

  expect parse<T>(ruler.text() + rows.join("")).lanes == [
    Lane<T, Color> {
      name: "bell",
      events: [Event { at: from, value: :amber }, Event { at: to, value: :blue }],
    },
    Lane {
      name: "room",
      intervals: [Interval { start: :open(from), end: :closed(to), value: :crimson }],
    },
    Lane { name: "light", holds: [Hold { from, until: to, value: :amber }] },
  ]

  for at, row in rows {
    for slipped in [" {row}", "{row[..19]}{row[20..]}"] {
      text = ruler.text() + rows[..at].join("") + slipped + rows[at + 1..].join("")
      expect parse<T>(text) fails ParseError { problem: :misaligned, .. }
    }
  }
}

test "marks in one column have its time in every lane, unless a row has slipped" (
  plan: Plan,
  one: u8,
  other: u8,
) {
  check_rows<Int>(plan, one, other)
  check_rows<Duration>(plan, one, other)
  check_rows<TimeOfDay>(plan, one, other)
  check_rows<Date>(plan, one, other)
  check_rows<Moment>(plan, one, other)
}

fn check_round_trip<T: Counted>(plan: Plan, drawn: [List<Sketch>]) {
  ruler = write_ruler<T>(plan)
  times = ruler.timed<T>().map(((_, at)) => at)
  lanes = List.filled_by(drawn.size, at => lane_at(times, "lane {at}", drawn[at]))
  text = parse<T>(ruler.text()).draw(lanes)
  again = parse<T>(text)
  expect again.lanes == lanes.map(lane => in_order(lane))
  expect again.draw(again.lanes) == text

  // The times could read back from the wrong columns, if the ruler had been drawn wrongly too.
  for column in 0..=ruler.counts.size { expect again.time_at(column) == ruler.time_at<T>(column) }
}

test "data on any ruler's columns reads back exactly" (plan: Plan, drawn: List<List<Sketch>>) {
  check_round_trip<Int>(plan, drawn)
  check_round_trip<Duration>(plan, drawn)
  check_round_trip<TimeOfDay>(plan, drawn)
  check_round_trip<Date>(plan, drawn)
  check_round_trip<Moment>(plan, drawn)
}

// Says why a time has no column, by looking at all of those that have times.
fn problem_at<T: Counted>(timed: [(Int, T)], at: T) -> DrawProblem<T>? {
  if timed.any(((_, each)) => each == at) { return none }
  (left, before) = timed.last_where(((_, each)) => each < at) else return :off_ruler(at)
  (right, after) = timed.first_where(((_, each)) => each > at) else return :off_ruler(at)
  if right == left + 1 { :between_columns(at, before, after) } else { :in_break(at, before, after) }
}

// The data's times are those of the columns, and those that are one unit either side of them.
fn check_named_times<T: Counted>(plan: Plan, drawn: [List<Sketch>]) {
  ruler = write_ruler<T>(plan)
  var near = ruler.counts.filter_map(count => count).flat_map(n => [n - 1, n, n + 1]).sorted()
  near.dedup()
  times = near.filter_map(count => T.at(count))
  lanes = List.filled_by(drawn.size, at => lane_at(times, "lane {at}", drawn[at]))
  timed = ruler.timed<T>()
  diagram = parse<T>(ruler.text())
  var error = DrawError<T> { obstacles: [] }
  _ = diagram.draw(lanes) catch failure { error = failure }

  used = times_in(lanes)
  expect error.times() == times.filter(at => used.has(at) and problem_at(timed, at) is not none)
  for lane in lanes {
    expected = ends_in(lane).filter_map(at => problem_at(timed, at))
    found = error.obstacles.filter(each => each.lane == lane.name).map(each => each.problem)
    expect found.size == expected.size and expected.all(problem => found.has(problem))
  }
}

test "each time that has no column is named, with its lane and where it falls" (
  plan: Plan,
  drawn: List<List<Sketch>>,
) {
  check_named_times<Int>(plan, drawn)
  check_named_times<Duration>(plan, drawn)
  check_named_times<TimeOfDay>(plan, drawn)
  check_named_times<Date>(plan, drawn)
  check_named_times<Moment>(plan, drawn)
}
