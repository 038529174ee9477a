import timeline { Lane, Legend, NoSuchLane, ParseError }
import ./helpers { event, parse, refusal }

test "a letter is an event at its column's time, in every lane" {
  diagram = parse<Int>("""
    # Comments and blank lines are left out.
               | 0   20 ~ 100

    front door | a---b--~~--c  # So is this.
    bell       |     b
    quiet      |
    """)
  expect diagram.lanes == [
    Lane { name: "front door", events: [event(0, :amber), event(20, :blue), event(110, :crimson)] },
    Lane { name: "bell", events: [event(20, :blue)] },
    Lane { name: "quiet" },
  ]
  expect diagram.lane("bell").events == [event(20, :blue)]
  expect diagram.lane("gong") fails NoSuchLane { name: "gong" }
}

test "a row with no name continues its lane, and ties keep the order of their rows" {
  diagram = parse<Int>("""
    1 | 0
    x | --b-a
      | c-a
    """)
  expect diagram.lane("x").events
    == [event(0, :crimson), event(2, :blue), event(2, :amber), event(4, :amber)]
}

test "columns are the ones on the screen, whatever the names and letters are written in" {
  diagram =
    timeline.parse<Int, Text>("1    | 0\r\n会議 | é-*\r\n", Legend([('é', "in"), ('*', "out")]))
  expect diagram.lane("会議").events.map(each => (each.at, each.value)) == [(0, "in"), (2, "out")]
  expect parse<Int>("1  | 0\n会議 | a") fails ParseError { problem: :misaligned, .. }
  expect parse<Int>("1 | 0\nx | 会a") fails ParseError { problem: :not_one_column('会'), .. }
  expect parse<Int>("1 | 0\nx | a\u{301}b") fails ParseError { problem: :not_one_column(_), .. }
}

test "a mark that has no time or no value is refused" {
  expect refusal<Int>("1 | 0\nx | --z") == "line 2, column 7: `z` isn't in the legend"
  expect parse<Int>(
    each("1 | 0 ~ 9\nx | --a", "1 | 0 ~ 9\nx | ---a", "1 | 0\nx |a")
  ) fails ParseError { problem: :no_time, .. }
}

test "a row that has slipped sideways is refused" {
  expect refusal<Int>("1 | 0\nx  | a")
    == "line 2, column 4: this has to be directly below the ruler's `|`"
  expect refusal<Int>("1  | 0\nx | -a")
    == "line 2, column 3: this has to be directly below the ruler's `|`"
  expect parse<Int>(
    "1  | 0\nx  | a\n{each("  | -a", "    | a", "y = -a-", "y   = a-")}"
  ) fails ParseError { line: 3, problem: :misaligned, .. }

  expect refusal<Int>("1 | 0 ~ 9\nx | -~~a") == "line 2, column 6: `~` has no meaning here"
}

test "each lane has its own name" {
  expect parse<Int>("1 | 0\n  | a") fails ParseError { line: 2, problem: :missing_name, .. }
  expect parse<Int>("1 | 0\nx | a\nx | b") fails ParseError {
    line: 3,
    problem: :repeated_name(_),
    ..,
  }
}

test "a legend's letters are distinct, and can't be mistaken for the notation" {
  expect Legend<Int>.new([('a', 1), ('a', 2)]) fails :repeated_letter('a')
  expect Legend<Int>.new([(each('-', '[', '#', ' ', '\u{a0}', '\t', '会'), 1)]) fails :not_a_letter(
    _
  )
}
