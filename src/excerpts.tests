// What a report is narrowed to when it's too long to print, and which difference is the first.
import /tests/helpers { Color, capitals, interval }
import /tests/sketches { Sketches, lane_at }

fn ant(at: Int) -> Event<Int, Text> { Event { at, value: "ant" } }

test "an excerpt has the first difference, and just its lane" {
  diagram = parse<Int, Text>("5 | 0\nx | a--\ny | -a-\nz | --a", Legend([('a', "ant")]))
  expect diagram.excerpt([Lane { name: "y", events: [ant(10)] }], ["x"]) == """
    # The whole picture is too long to print here, but `compare` returns it.
    # This is the first difference, and then its lane:
    # y: missing ant at 5
    5 | 0
    # expected
    y | -a-
    # actual
    y | --a
    #    ^^
    # y: missing ant at 5
    # y: unexpected ant at 10

    """
}

test "an excerpt of a refitted picture has its first difference, and refits just that lane" {
  diagram = parse<Int, Text>("5 | 0\nx | a--\ny | -a-\nz | --a", Legend([('a', "ant")]))
  y = Lane { name: "y", events: [ant(5), ant(7)] }
  expect diagram.excerpt([y, Lane { name: "z", events: [ant(-1)] }], ["x"]).lines()[2..5] == [
    "# z: unexpected ant at -1",
    "# refitted, since the diagram has no column for -1",
    "1 | -1         10",
  ]

  expect diagram.excerpt([y, Lane { name: "z", events: [ant(99)] }], ["x"]) == """
    # The whole picture is too long to print here, but `compare` returns it.
    # This is the first difference, and then its lane:
    # y: unexpected ant at 7
    # refitted, since the diagram has no column for 7
    1 | 5 7
    # expected
    y | a--
    # actual
    y | a-a
    #     ^
    # y: unexpected ant at 7

    """
}

test "an excerpt is refitted if its own lane is small enough, though the whole picture isn't" {
  diagram = parse<Int, Text>("1 | 0\nx | a", Legend([('a', "ant")]))
  x = Lane { name: "x", events: List.filled_by(5000, at => ant(at)) }
  actual = [x] + List.filled_by(1999, at => Lane<Int, Text> { name: "{at}" })
  expect diagram.excerpt(actual, []).lines()[2..4] == [
    "# x: can't draw ant at 1: 1 is off the ruler",
    "# refitted, since the diagram has no column for 1",
  ]
}

// The lane `x` has A at 0, 4, ... 1196.
fn long_diagram(below: Str) -> Diagram<Int, Text> {
  parse<Int, Text>("1 | 0\nx | {"a---".repeat(300)}\n{below}", capitals())
}

// It lacks the last A, and has a B.
fn faulty_x(at: Int) -> Lane<Int, Text> {
  events = long_diagram("").lane("x").events[..299] + [Event<Int, Text> { at, value: "B" }]
  Lane { name: "x", events }
}

test "the first difference is the earliest, and a tie goes to the one that's listed first" {
  expect long_diagram("").excerpt([faulty_x(1)], []).lines()[2] == "# x: unexpected B at 1"
  expect long_diagram("").excerpt([faulty_x(1196)], []).lines()[2] == "# x: missing A at 1196"
}

test "the first difference can be in any lane, and only that lane is drawn" {
  lines = long_diagram("y | a").excerpt([faulty_x(1), Lane { name: "y" }], []).lines()
  expect lines[2] == "# y: missing A at 0"
  expect lines.filter(line => not line.starts_with("#")).map(line => line[..5])
    == ["1 | 0", "y | a", "y | -"]
}

test "the whole picture lists differences by lane, and not by when they start" {
  expect long_diagram("y | a").compare([faulty_x(1)]).lines().last_items(3)
    == ["# x: missing A at 1196", "# x: unexpected B at 1", "# y: missing A at 0"]
}

// Ranks a line of the whole picture's list by its words alone, such as "over (3, 8]" or "at -2".
fn rank(line: Str) -> (Int, Int) {
  if line.contains("can't draw the lane") { return (0, 0) }
  item = line.cut_text(" over ").1.map(rest => rest[1..].cut(',').0)
    else line.cut_text(" at ").1.map(rest => rest.cut(':').0)
    else panic("each line names an item")
  if item == "..." { (1, 0) } else { (2, item.to_int() else panic("it starts at a time")) }
}

type Extra = nothing | backward_interval | bad_name | repeated_name

test "no difference starts before the first, and none that ties with it is listed before it" (
  drawn: [Sketches; 2],
  results: [Sketches; 3],
  is_on_ruler: Bool,
) {
  // Crimson has no letter, so it can only be among the results.
  legend = Legend<Color>.new([('a', :amber), ('b', :blue)])
  columns = [-2, 0, 2, 21, 23].list()
  expected = List.filled_by(
    2,
    at => lane_at(columns, ["x", "y"][at], drawn[at].filter(each => each.color is not :crimson)),
  )

  diagram = parse<Int, Color>(parse<Int, Color>("2 | -2 ~ 21", legend).draw(expected), legend)
  times: List<Int> = if is_on_ruler { columns } else { [-4, -2, 0, 1, 2, 10, 21, 30] }
  var actual = List.filled_by(3, at => lane_at(times, ["z", "y", "x"][at], results[at]))
  match each(Extra.all) {
    :nothing => {}
    :backward_interval => actual[1].intervals.push(interval(:closed(2), :open(-4), :amber))
    :bad_name => actual.push(Lane { name: "a|b" })
    :repeated_name => actual += [Lane<Int, Color> { name: "y" }, Lane { name: "" }]
  }

  picture = diagram.compare(actual)
  listed = picture.lines().filter(line => line.contains(": "))
  first = listed.first_where(line => listed.all(other => rank(line) <= rank(other))) else return
  name = first[2..].cut(':').0
  narrowed = Diagram { ..diagram, lanes: diagram.lanes.filter(lane => lane.name == name) }
  expect diagram.excerpt(actual, []).cut_text("its lane:\n").1
    == "{first}\n{narrowed.compare(actual.filter(lane => lane.name == name))}"
}
