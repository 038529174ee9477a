import time { TimeOfDay }
import timeline { Event, Lane, Legend, Time }
import ./helpers { at, failure, parse_capitals, point, span }

const morning = """
  15m  | 09:00   11:00
  room | [a|b--)------
  """

fn room(start: Str, end: Str) -> List<Lane<TimeOfDay, Text>> {
  [Lane { name: "room", intervals: [span("A", "09:00", "09:30"), span("B", start, end)] }]
}

test "a meeting that's five minutes late stays in the picture" {
  expect failure(morning, room("09:35", "10:35")) == """
    # refitted, since the diagram has no column for 09:35
    5m   | 09:00 09:30       10:30
    # expected
    room | [a----|b----------)----
    # actual
    room | [a----)[b----------)---
    #            ^^          ^^
    # room: missing B over [09:30, 10:30)
    # room: unexpected B over [09:35, 10:35)

    """
}

test "`draw` never refits, so it refuses a meeting that's five minutes late" {
  diagram = parse_capitals<TimeOfDay>(morning)
  expect diagram.draw(room("09:35", "10:35")) fails error
    and error.times() == [at<TimeOfDay>("09:35"), at("10:35")]
}

test "a meeting that ends a millisecond late, or past the end of the ruler, stays in the picture" {
  expect failure(morning, room("09:30", "10:30:00.001")) == """
    # refitted, since the diagram has no column for 10:30:00.001
    1ms  | 09:00 ~ 09:30 ~ 10:30
    # expected
    room | [a----~~|b----~~)----
    # actual
    room | [a----~~|b----~~-)---
    #                      ^^
    # room: missing B over [09:30, 10:30)
    # room: unexpected B over [09:30, 10:30:00.001)

    """
  expect failure(morning, room("09:30", "18:00")) == """
    # refitted, since the diagram has no column for 18:00
    15m  | 09:00 10:30 ~ 18:00
    # expected
    room | [a|b--)-----~~-----
    # actual
    room | [a|b--------~~)----
    #            ^       ^
    # room: missing B over [09:30, 10:30)
    # room: unexpected B over [09:30, 18:00)

    """
}

fn x(take events: List<Event<Int, Text>>) -> Lane<Int, Text> { Lane { name: "x", events } }

test "the step is never larger than mine, whether or not my margin shows it" {
  drawing = each("1 | 0\nx | a---------b", "  | 0 2\nx | a---------b")
  expect failure(drawing, [x([point("A", "-10"), point("B", "10")])]) == """
    # refitted, since the diagram has no column for -10
    1 | -10       0         10
    # expected
    x | ----------a---------b-
    # actual
    x | a-------------------b-
    #   ^         ^
    # x: missing A at 0
    # x: unexpected A at -10

    """
}

test "a result that has no letter isn't a reason to refit" {
  expect failure("1 | 0\nx | a---------b", [x([point("Z", "-10"), point("B", "10")])]) == """
    1 | 0
    # expected
    x | a---------b
    # actual
    x | ----------b
    #   ^
    # x: missing A at 0
    # x: can't draw Z at -10: -10 is off the ruler
    # x: can't draw Z at -10: its value has no letter in the legend

    """
}

test "inputs play a part in the fit, and whatever has another obstacle doesn't" {
  actual = [
    Lane {
      ..x([point("Z", "-3"), point("Z", "40"), point("B", "30"), point("B", "10")]),
      intervals: [span("A", "7", "0")],
    },
    x([point("A", "-1")]),
    Lane { ..x([point("A", "-2")]), name: "a|b" },
  ]

  expect failure("20 | -20\nin | a----\nx  | -b", actual, inputs: ["in"]) == """
    # refitted, since the diagram has no column for 10
    10 | -20  30
    # expected
    in | a------
    x  | --b----
    # actual
    x  | ---b-b-
    #      ^^ ^
    # x: missing B at 0
    # x: unexpected B at 30
    # x: unexpected B at 10
    # x: can't draw A over [7, 0): 7 falls between the columns at 0 and 20
    # x: can't draw A over [7, 0): it doesn't end after it starts
    # x: can't draw Z at -3: -3 falls between the columns at -20 and 0
    # x: can't draw Z at -3: its value has no letter in the legend
    # x: can't draw Z at 40: its value has no letter in the legend
    # x: can't draw the lane: an earlier lane has the same name
    # x: can't draw A at -1: -1 falls between the columns at -20 and 0
    # a|b: can't draw the lane: its name wouldn't read back from a margin
    # a|b: can't draw A at -2: -2 falls between the columns at -20 and 0

    """
}

test "an expected value that equals nothing plays no part in the fit" {
  diagram = timeline.parse<Int, F64>("1 | 0\nx | n", Legend([('n', 0.0 / 0.0), ('b', 1.0)]))
  picture = diagram.compare([Lane { name: "x", events: [Event { at: 9, value: 1.0 }] }])
  expect picture.lines()[1] == "1 | 9" and picture.ends_with("has no letter in the legend\n")
}

test "if no ruler can be fitted, the result is listed under mine" {
  far = Event { at: Moment.from_seconds(300_000_000_000), value: "A" }
  expect failure<Moment>("1d | 2027-03-01", [Lane { name: "x", events: [far] }]) == """
    1d | 2027-03-01
    # expected
    # actual
    x  | ----------
    # x: can't draw A at {Time.label(far.at)}: {Time.label(far.at)} is off the ruler

    """
}
