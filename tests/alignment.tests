// Rows line up with the ruler as they look on the screen, or they're refused.
import timeline { Legend, ParseError }
import ./helpers { parse, refusal }

test "columns are the ones on the screen, whatever the names and letters are written in" {
  diagram =
    timeline.parse<Int, Text>("1    | 0\r\n会議 | é-*\r\n", Legend([('é', "in"), ('*', "out")]))
  expect diagram.lane("会議").events.map(each => (each.at, each.value)) == [(0, "in"), (2, "out")]
  expect parse<Int>("1  | 0\n会議 | a") fails ParseError { problem: :misaligned, .. }
  expect parse<Int>("1 | 0\nx | 会a") fails ParseError { problem: :not_one_column('会'), .. }
  expect parse<Int>("1 | 0\nx | a\u{301}b") fails ParseError { problem: :not_one_column(_), .. }
}

test "a row that has slipped sideways is refused" {
  expect refusal<Int>("1 | 0\nx  | a")
    == "line 2, column 4: this has to be directly below the ruler's `|`"
  expect refusal<Int>("1  | 0\nx | -a")
    == "line 2, column 3: this has to be directly below the ruler's `|`"
  expect parse<Int>(
    "1  | 0\nx  | a\n{each("  | -a", "    | a", "y = -a-", "y   = a-")}"
  ) fails ParseError { line: 3, problem: :misaligned, .. }

  expect refusal<Int>("1 | 0 ~ 9\nx | -~~a") == "line 2, column 6: `~` has no meaning here"
}
