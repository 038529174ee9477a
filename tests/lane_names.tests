// `lane(name)` returns the lane with exactly that name, or fails.
import timeline { Lane, NoSuchLane }
import unicode
import ./helpers { event, parse }

test "a lane isn't found by part of its name, or in another case" {
  diagram = parse<Int>("""
    1     | 0
    room2 | a--
    Room  | -a-
    room  | --b
    """)
  expect diagram.lane("room") == Lane { name: "room", events: [event(2, :blue)] }
  expect diagram.lane("Room") == Lane { name: "Room", events: [event(1, :amber)] }
  name = each("roo", "ROOM", "room23")
  expect diagram.lane(name) fails NoSuchLane { name: asked } and asked == name
}

// A loose match would take some of these for others.
const names: List<Text> = [
  "café 1",
  "Café 1",
  "CAFÉ 1",
  "cafe 1",
  "cafe\u{301} 1",
  "ｃafé 1",
  "ca\u{200b}fé 1",
  "café  1",
  "café\u{a0}1",
  "café_1",
  "café1",
  "café 01",
  "café 12",
  "a café 1",
  "café",
  "1",
]

test "names that are nearly the same are told apart" {
  first = each(names)
  for second in names.filter(name => name != first) {
    diagram = parse<Int>(
      [("1", "0"), (first, "a"), (second, "-b")]
        .map(((margin, cells)) => "{unicode.pad_end(margin, 10)}| {cells}\n")
        .join("")
    )
    expect diagram.lane(first).events == [event(0, :amber)]
    expect diagram.lane(second).events == [event(1, :blue)]
    for name in names + ["", " {first}", "{first} ", "{first} [a]"] {
      if name != first and name != second { expect diagram.lane(name) fails NoSuchLane { .. } }
    }
  }
}
