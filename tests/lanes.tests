// Which rows make up a lane, and how a lane is named and found.
import timeline { Lane, NoSuchLane, ParseError }
import unicode
import ./helpers { event, hold, interval, parse }

test "a row with no name continues its lane, and ties keep the order of their rows" {
  diagram = parse<Int>("""
    1 | 0
    x | --b-a
      | c-a
    """)
  expect diagram.lane("x").events
    == [event(0, :crimson), event(2, :blue), event(2, :amber), event(4, :amber)]
}

test "one lane can have all three kinds of item" {
  expect parse<Int>("1 | 0\nx | a[b)\n  = -c>").lanes == [
    Lane {
      name: "x",
      events: [event(0, :amber)],
      intervals: [interval(:closed(1), :open(3), :blue)],
      holds: [hold(1, none, :crimson)],
    },
  ]
}

test "each lane has its own name" {
  expect parse<Int>("1 | 0\n  | a") fails ParseError { line: 2, problem: :missing_name, .. }
  expect parse<Int>("1 | 0\nx | a\nx | b") fails ParseError {
    line: 3,
    problem: :repeated_name(_),
    ..,
  }
}

test "a name that couldn't be drawn again is refused when it's read" {
  expect parse<Int>("1         | 0\nx [a] [b] | a") fails ParseError {
    problem: :misplaced('['),
    ..,
  }
}

test "a lane isn't found by part of its name, or in another case" {
  diagram = parse<Int>("""
    1     | 0
    room2 | a--
    Room  | -a-
    room  | --b
    """)
  expect diagram.lane("room") == Lane { name: "room", events: [event(2, :blue)] }
  expect diagram.lane("Room") == Lane { name: "Room", events: [event(1, :amber)] }
  name = each("roo", "ROOM", "room23")
  expect diagram.lane(name) fails NoSuchLane { name: asked } and asked == name
}

// A loose match would take some of these for others.
const names: List<Text> = [
  "café 1",
  "Café 1",
  "CAFÉ 1",
  "cafe 1",
  "cafe\u{301} 1",
  "ｃafé 1",
  "ca\u{200b}fé 1",
  "café  1",
  "café\u{a0}1",
  "café_1",
  "café1",
  "café 01",
  "café 12",
  "a café 1",
  "café",
  "1",
]

test "names that are nearly the same are told apart" {
  first = each(names)
  for second in names.filter(name => name != first) {
    diagram = parse<Int>(
      [("1", "0"), (first, "a"), (second, "-b")]
        .map(((margin, cells)) => "{unicode.pad_end(margin, 10)}| {cells}\n")
        .join("")
    )
    expect diagram.lane(first).events == [event(0, :amber)]
    expect diagram.lane(second).events == [event(1, :blue)]
    for name in names + ["", " {first}", "{first} ", "{first} [a]"] {
      if name != first and name != second { expect diagram.lane(name) fails NoSuchLane { .. } }
    }
  }
}
