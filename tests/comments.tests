// A `#` begins a comment if it stands alone, and is refused anywhere else outside one.
import timeline { ParseError }
import ./helpers { event, parse }

test "a `#` that touches a mark is refused" {
  expect parse("1 | 0\nx | a--##--b") fails ParseError { line: 2, column: 8, .. }
  expect parse("1 | 0\nx | a--b# note") fails ParseError { line: 2, column: 9, .. }
  expect parse("1 | 0\nx | a--b #note") fails ParseError { line: 2, column: 10, .. }
  expect parse("1    | 0\n会議 | a#") fails ParseError { line: 2, column: 9, .. }
}

test "a `#` that touches a name or a label is refused" {
  expect parse("1  | 0\n#1 | a--b") fails ParseError { line: 2, column: 1, .. }
  expect parse("1 | 0    5#10") fails ParseError { line: 1, column: 11, .. }
}

test "a `#` that stands alone begins a comment, which may have others" {
  diagram = parse("""
    # see #12
    1 | 0  # ms
    x | a--b # bug#7
    #   ^
    #
    """)
  expect diagram.lane("x").events == [event(0, :amber), event(3, :blue)]
}

test "a `#` that stands alone among marks begins a comment too" {
  diagram = parse("# see #12\n1 | 0  # ms\nx | a  #  b\n#   ^\n#")
  expect diagram.lane("x").events == [event(0, :amber)]
}
