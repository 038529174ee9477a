import timeline { ParseError }
import ./helpers { event, interval, parse, refusal }

test "a square bracket includes its column's time, and a round one leaves it out" {
  lane = parse<Int>("""
      | 0    5    10   15
    x | [a-]-(-b)c[c)(a-]
    """)
    .lane("x")
  expect lane.intervals == [
    interval(:closed(0), :closed(3), :amber),
    interval(:open(5), :open(8), :blue),
    interval(:closed(10), :open(12), :crimson),
    interval(:open(13), :closed(16), :amber),
  ]
  expect lane.events == [event(9, :crimson)]
}

test "a bar ends one interval where the next starts" {
  expect parse<Int>("1 | 0\nx | (a-|b|c]").lane("x").intervals == [
    interval(:open(0), :open(3), :amber),
    interval(:closed(3), :open(5), :blue),
    interval(:closed(5), :closed(7), :crimson),
  ]
}

test "an arrow means that there's no start or no end" {
  diagram = parse<Int>("""
    1 | 0
    x |<a)-[b>
      | <-c->
    """)
  expect diagram.lane("x").intervals == [
    interval(:unbounded, :open(1), :amber),
    interval(:unbounded, :unbounded, :crimson),
    interval(:closed(3), :unbounded, :blue),
  ]
  expect diagram.time_at(4) == 4 and diagram.time_at(5) is none
}

test "an interval can cross a break, but can't end in one" {
  expect parse<Int>("1 | 0 ~ 90\nx | [-a~-]").lane("x").intervals
    == [interval(:closed(0), :closed(91), :amber)]
  expect parse<Int>("1 | 0 ~ 90\nx | [a)") fails ParseError { column: 7, problem: :no_time, .. }
}

test "a letter in the margin names the intervals that have none" {
  expect parse<Int>("""
    1     | 0
    x [a] | [)[b)
      [c] | -[|]
    """)
      .lane("x").intervals
    == [
      interval(:closed(0), :open(1), :amber),
      interval(:closed(1), :open(2), :crimson),
      interval(:closed(2), :open(4), :blue),
      interval(:closed(2), :closed(3), :crimson),
    ]
  expect parse<Int>("1    | 0\nx[a] |").lanes[0].name == "x[a]"
  expect parse<Int>("1     | 0\nx [z] |") fails ParseError { problem: :unknown_letter('z'), .. }
}

test "an interval needs both ends and one letter" {
  expect refusal<Int>("1 | 0\nx | -[a--")
    == "line 2, column 6: this interval has to end with `]` or `)`, or run on with `>`"
  expect parse<Int>("1 | 0\nx | [--)") fails ParseError { column: 5, problem: :missing_letter, .. }
  expect parse<Int>("1 | 0\nx | [a-b)") fails ParseError { column: 8, problem: :second_letter, .. }
  expect parse<Int>(
    "1 | 0\nx | {each("a)", "[a[b)", "|a)", "-<a)", "[a>-", "[a=)", "->")}"
  ) fails ParseError { problem: :misplaced(_), .. }
}
