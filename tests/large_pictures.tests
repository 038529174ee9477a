// A comparison isn't refitted if its picture would have more than 10,000,000 cells.
import timeline { Event, Hold, Interval, Lane }
import ./helpers { Color, a_at, capitals, event, failure, parse, parse_capitals }
import ./sketches { Sketches, lane_at }

test "20,000 held values that never end are listed under my ruler" {
  holds = List.filled_by(20_000, at => Hold<Duration, Text> {
    from: at * 2ms,
    until: none,
    value: ["A", "B"][at % 2],
  })

  lines = failure("1ms | 0\nclk = a=b=a=b=-", [Lane { name: "clk", holds }]).lines()
  expect lines[0] == "1ms | 0"
  expect lines.first_where(line => line.starts_with("# clk"))
    == "# clk: missing A held over [0s, 2ms)"
  expect lines.count(line => line.ends_with("is off the ruler")) == 19_995
}

// The lane `x` has A at each time from 0 to 4999, which takes 5,000 columns.
fn busy() -> Lane<Int, Text> { a_at(List.filled_by(5000, at => at)) }

fn empty_lanes(count: Size) -> List<Lane<Int, Text>> {
  List.filled_by(count, at => Lane<Int, Text> { name: "{at}" })
}

test "a picture of 5,000 columns and 2,000 rows is refitted" {
  expect failure("1 | 0\nx | a", [busy()] + empty_lanes(1998)).starts_with("# refitted")
}

test "a picture of 5,000 columns and 2,001 rows keeps my ruler, and lists what has no column" {
  lines = failure("1 | 0\nx | a", [busy()] + empty_lanes(1999)).lines()
  expect lines[0] == "1    | 0"
  notes = lines.filter(line => line.starts_with("# x"))
  expect notes.size == 4999
  for at in 1..5000 {
    expect notes[at - 1] == "# x: can't draw A at {at}: {at} is off the ruler"
  }
}

// The rows are counted in a small picture that needs no refit. Then one lane widens it to 5,000
// columns, and empty ones bring it just to the limit.
test "every row of a lane counts, on both sides, and no other line does" (drawn: [Sketches; 5]) {
  set_time_limit(120s)
  times = List.filled_by(8, at => at)
  text = parse<Int>("1 | 0         10").draw([
    lane_at(times, "input", drawn[0]),
    lane_at(times, "left out", drawn[1]),
    lane_at(times, "both", drawn[2]),
  ])

  diagram = parse<Int>(text)
  var actual: List<Lane<Int, Color>> = [
    lane_at(times, "both", drawn[3]),
    lane_at(times, "new", drawn[4]),
    Lane { name: "a|b" },
  ]
  rows = diagram.compare(actual, ["input"]).lines()[1..].count(line => not line.starts_with("#"))
  actual.push(Lane { name: "wide", events: List.filled_by(5000, at => event(at, :blue)) })
  for at in rows + 1..2000 { actual.push(Lane { name: "{at}" }) }
  expect diagram.compare(actual, ["input"]).starts_with("# refitted")

  actual.push(Lane { name: "one more" })
  expect diagram.compare(actual, ["input"]).lines()[0] == text.lines()[0]
}

type Runaway = endless_holds | endless_intervals | no_starts | long_holds | nested | lanes

fn run_away(kind: Runaway, count: Size) -> List<Lane<Int, Text>> {
  var x = Lane<Int, Text> { name: "x" }, others = List<Lane<Int, Text>>()
  for at in 0..count {
    nested = Interval<Int, Text> { start: :closed(-at), end: :open(at + 2), value: "A" }
    match kind {
      :endless_holds => x.holds.push(Hold { from: at, until: none, value: "A" })
      :endless_intervals => x.intervals.push(Interval { ..nested, end: :unbounded })
      :no_starts => x.intervals.push(Interval { ..nested, start: :unbounded })
      :long_holds => x.holds.push(Hold { from: at, until: at + count, value: "A" })
      :nested => x.intervals.push(nested)
      :lanes => others.push(Lane { name: "{at}", events: [Event { at, value: "A" }] })
    }
  }

  [x] + others
}

// This keeps the runner's limit on steps, which work that grew with the square would pass.
test "however a result runs away, its report only grows in proportion" {
  size = failure("1 | 0\nx | a", run_away(each(Runaway.all), 20_000)).size
  expect size < 20_000 * 200
}

test "the report on a wide result under a deep diagram only grows in proportion" {
  size = failure("1 | 0\nx | a\n" + "  | a\n".repeat(20_000), [busy()]).size
  expect size < 20_000 * 200
}

test "a diagram that I ask for has no limit" {
  set_time_limit(120s)
  lanes = [busy()] + empty_lanes(2000)
  text = timeline.fit(lanes, capitals())
  expect text.lines().size == 2002 and text.lines()[2001].size == "1999 | ".size + 5000
}

test "results that match pass, however large their picture is" {
  set_time_limit(120s)
  diagram = parse_capitals<Int>("1 | 0\nx | " + "a".repeat(5000))
  expect diagram.check([busy()] + empty_lanes(2000)) succeeds
}
