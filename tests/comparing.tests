import sim
import tasks
import timeline { Lane, Legend, Mismatch }
import ./helpers { Color, event, failure, hold, interval, parse, span }

const drawing = """
  5     | 0   20 ~ 100
  bell  | a-b----~~---
  room  | -[b)---~~---
  light = a==c===~~===>
  """

test "results that match pass, in any order" {
  diagram = parse<Int>(drawing)
  var actual = diagram.lanes.reversed()
  for edit lane in actual { lane.events.reverse() }
  expect diagram.check(actual + [Lane<Int, Color> { name: "idle" }]) succeeds
}

test "results are drawn beneath, with what differs and what can't be drawn" {
  diagram = parse<Int>(drawing)
  actual: List<Lane<Int, Color>> = [
    Lane { name: "door", events: [event(100, :crimson)] },
    Lane { name: "bell", events: [event(0, :amber)], holds: [hold(12, 10, :blue)] },
    Lane { name: "room", intervals: [interval(:closed(5), :open(25), :blue)] },
    Lane { name: "light", holds: [hold(0, 15, :amber), hold(15, none, :crimson)] },
  ]

  picture = """
    5     | 0   20 ~ 100
    # expected
    bell  | a-b----~~---
    room  | -[b)---~~---
    light = a==c===~~===>
    # actual
    bell  | a------~~---
    #         ^
    room  | -[b--)-~~---
    #          ^ ^
    light = a==c===~~===>
    door  | -------~~c--
    #                ^
    # bell: missing blue at 10
    # room: missing blue over [5, 15)
    # room: unexpected blue over [5, 25)
    # door: unexpected crimson at 100
    # bell: can't draw blue held over [12, 10): 12 falls between the columns at 10 and 15
    # bell: can't draw blue held over [12, 10): it doesn't end after it starts

    """
  expect diagram.compare(actual) == picture
  expect diagram.check(actual) fails mismatch and mismatch.picture == picture
}

test "a lane that's left out is missing, unless it's an input" {
  diagram = parse<Int>("1   | 0\nin  | a-\nout | -b")
  expect diagram.check([diagram.lane("out")]) fails Mismatch { .. }
  expect diagram.check([diagram.lane("out")], inputs: ["in"]) succeeds
  expect diagram.check([], inputs: ["in"]) fails Mismatch { .. }
  expect diagram.check([Lane { name: "in" }, diagram.lane("out")], inputs: ["in"]) fails Mismatch {
    ..,
  }
}

test "a result that can't be drawn fails, though the rest match" {
  diagram = parse<Int>("2 | 0\nx | a-")
  expect diagram.check([
    Lane { name: "x", events: [event(0, :amber), event(each(1, 4), :amber)] },
  ]) fails Mismatch { .. }
  expect diagram.check(diagram.lanes + diagram.lanes) fails Mismatch { .. }
}

test "an extra result fails and is listed, whatever keeps it from being drawn" {
  diagram = timeline.parse<Int, Color>("2 | 0 4 ~ 20\nx | a", Legend([('a', :amber)]))
  x = diagram.lane("x")
  with_event = [(1, Color.amber), (10, :amber), (-2, :amber), (2, :blue)].map(
    ((at, color)) => Lane { ..x, events: x.events + [event(at, color)] }
  )

  (actual, reason): (List<Lane<Int, Color>>, Text) = each(
    ([with_event[0]], "x: unexpected amber at 1"),
    ([with_event[1]], "x: unexpected amber at 10"),
    ([with_event[2]], "x: unexpected amber at -2"),
    ([with_event[3]], "its value has no letter in the legend"),
    ([Lane { ..x, holds: [hold(2, 2, :amber)] }], "it doesn't end after it starts"),
    ([Lane { ..x, intervals: [interval(:closed(4), :open(2), :amber)] }], "after it starts"),
    ([x, Lane { ..x, name: "a|b" }], "its name wouldn't read back from a margin"),
    ([x, x], "an earlier lane has the same name"),
  )

  expect diagram.check([x]) succeeds
  expect diagram.check(actual) fails Mismatch { .. }
  expect diagram.compare(actual).ends_with("{reason}\n")
}

test "two letters with one value are the same, and a value that equals nothing never passes" {
  diagram = timeline.parse<Int, F64>("1 | 0\nx | B", Legend([('b', 1.0), ('B', 1.0)]))
  expect diagram.check(diagram.lanes) succeeds
  expect timeline.parse<Int, F64>("1 | 0\nx | n", Legend([('n', 0.0 / 0.0)]))
    .check([]) fails Mismatch { .. }
}

const rows = [
  "| ----", "| a---", "| b---", "| -a--", "| aa--", "| a\n  | a", "| [a)-", "| [a]-", "| (a)-",
  "| [b)-", "| [a-)", "| [a->", "|<a-)-", "= a=--", "= a==-", "= aa--", "= a===>", "| [a|a)",
  "| [a--)",
]

test "a check passes only for the same picture, and points at any other" {
  for left in rows {
    diagram = parse<Int>("  | 0   4\nx {left}")
    for right in rows {
      actual = parse<Int>("1 | 0\nx {right}").lanes
      passes = {
        diagram.check(actual)
        true
      } catch _ {
        false
      }

      expect passes == (left == right)
      expect diagram.compare(actual).contains("^") == (left != right)
    }
  }
}

test "intervals of one value that swap their ends differ with no carets" {
  swapped = Lane<Int, Text> { name: "x", intervals: [span("A", "0", "6"), span("A", "2", "4")] }
  expect failure("1 | 0\nx | [a--)--\n  | --[a--)", [swapped]) == """
    1 | 0
    # expected
    x | [a--)--
      | --[a--)
    # actual
    x | [a----)
      | --[a)--
    # x: missing A over [0, 4)
    # x: missing A over [2, 6)
    # x: unexpected A over [0, 6)
    # x: unexpected A over [2, 4)

    """
}

test "an assertion panics just when the results differ" {
  diagram = parse<Int>("1   | 0\nin  | a-\nout | -b")
  diagram.assert_matches([diagram.lane("out")], inputs: ["in"])
  sim.allow_panics(1)
  expect tasks.isolated(() => diagram.assert_matches([])) fails tasks.StopReport { .. }
}
