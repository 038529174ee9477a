import timeline { Lane, NoSuchLane, ParseError }
import ./helpers { event, parse, refusal }

test "a letter is an event at its column's time, in every lane" {
  diagram = parse<Int>("""
    # Comments and blank lines are left out.
               | 0   20 ~ 100

    front door | a---b--~~--c  # So is this.
    bell       |     b
    quiet      |
    """)
  expect diagram.lanes == [
    Lane { name: "front door", events: [event(0, :amber), event(20, :blue), event(110, :crimson)] },
    Lane { name: "bell", events: [event(20, :blue)] },
    Lane { name: "quiet" },
  ]
  expect diagram.lane("bell").events == [event(20, :blue)]
  expect diagram.lane("gong") fails NoSuchLane { name: "gong" }
}

test "a mark that has no time or no value is refused" {
  expect refusal<Int>("1 | 0\nx | --z") == "line 2, column 7: `z` isn't in the legend"
  expect parse<Int>(
    each("1 | 0 ~ 9\nx | --a", "1 | 0 ~ 9\nx | ---a", "1 | 0\nx |a")
  ) fails ParseError { problem: :no_time, .. }
}
