// Which difference a narrowed report calls the first.

fn letters() -> Legend<Text> { Legend([('a', "A"), ('b', "B")]) }

// The lane `x` has A at 0, 4, ... 1196.
fn long_diagram(below: Str) -> Diagram<Int, Text> {
  parse<Int, Text>("1 | 0\nx | {"a---".repeat(300)}\n{below}", letters())
}

// It lacks the last A, and has a B.
fn faulty_x(at: Int) -> Lane<Int, Text> {
  events = long_diagram("").lane("x").events[..299] + [Event<Int, Text> { at, value: "B" }]
  Lane { name: "x", events }
}

test "the first difference is the earliest, and a tie goes to the one that's listed first" {
  expect long_diagram("").excerpt([faulty_x(1)], []).lines()[2] == "# x: unexpected B at 1"
  expect long_diagram("").excerpt([faulty_x(1196)], []).lines()[2] == "# x: missing A at 1196"
}

test "it can be in any lane, and only that lane is drawn" {
  lines = long_diagram("y | a").excerpt([faulty_x(1), Lane { name: "y" }], []).lines()
  expect lines[2] == "# y: missing A at 0"
  expect lines.filter(line => not line.starts_with("#")).map(line => line[..5])
    == ["1 | 0", "y | a", "y | -"]
}

test "the whole picture's list keeps its order" {
  expect long_diagram("y | a").compare([faulty_x(1)]).lines().last_items(3)
    == ["# x: missing A at 1196", "# x: unexpected B at 1", "# y: missing A at 0"]
}
