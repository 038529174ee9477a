// A comparison isn't refitted if its picture would have more than 10,000,000 cells.
import timeline { Event, Hold, Lane, Mismatch, Time }
import ./helpers { capitals }

// The picture that a check fails with.
fn failure<T: Time>(text: Str, actual: [Lane<T, Text>], inputs: [Str] = []) -> Text {
  diagram = timeline.parse<T, Text>(text, capitals())
  diagram.check(actual, inputs) catch Mismatch { picture } { return picture }
  "passed"
}

test "20,000 held values that never end are listed under my ruler" {
  holds = List.filled_by(20_000, at => Hold<Duration, Text> {
    from: at * 2ms,
    until: none,
    value: ["A", "B"][at % 2],
  })

  lines = failure("1ms | 0\nclk = a=b=a=b=-", [Lane { name: "clk", holds }]).lines()
  expect lines[0] == "1ms | 0"
  expect lines.first_where(line => line.starts_with("# clk"))
    == "# clk: missing A held over [0s, 2ms)"
  expect lines.count(line => line.ends_with("is off the ruler")) == 19_995
}

// The lane `x` has A at each time from 0 to 4999, which takes 5,000 columns.
fn busy() -> Lane<Int, Text> {
  Lane { name: "x", events: List.filled_by(5000, at => Event { at, value: "A" }) }
}

fn empty_lanes(count: Size) -> List<Lane<Int, Text>> {
  List.filled_by(count, at => Lane<Int, Text> { name: "{at}" })
}

test "a picture of 5,000 columns and 2,000 rows is refitted" {
  expect failure("1 | 0\nx | a", [busy()] + empty_lanes(1998)).starts_with("# refitted")
}

test "with one more row it keeps my ruler, and lists each result that has no column" {
  lines = failure("1 | 0\nx | a", [busy()] + empty_lanes(1999)).lines()
  expect lines[0] == "1    | 0"
  notes = lines.filter(line => line.starts_with("# x"))
  expect notes.size == 4999
  for at in 1..5000 {
    expect notes[at - 1] == "# x: can't draw A at {at}: {at} is off the ruler"
  }
}
