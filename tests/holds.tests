import timeline { ParseError }
import ./helpers { hold, parse, refusal }

test "a value is held until the next letter or gap, or for good" {
  expect parse<Int>("""
      | 0    5    10
    x = -a==bcc-a= b=>
    """)
      .lane("x").holds
    == [
      hold(1, 4, :amber),
      hold(4, 5, :blue),
      hold(5, 6, :crimson),
      hold(6, 7, :crimson),
      hold(8, 10, :amber),
      hold(11, none, :blue),
    ]
}

test "a value can be held across a break, but can't change in one" {
  expect parse<Int>("1 | 0 ~ 90\nx = a={each("~~", "==", "  ")}-").lane("x").holds
    == [hold(0, 90, :amber)]
  expect parse<Int>("1 | 0 ~ 90\nx = a={each("--", "b=")}-") fails ParseError {
    problem: :no_time,
    ..,
  }
}

test "a held value has to say how it starts and ends" {
  expect refusal<Int>("1 | 0\nx = a==")
    == "line 2, column 8: a held value has to end with `-`, or run on with `>`"
  expect refusal<Int>("1 | 0\nx | a==-")
    == "line 2, column 6: `=` has to follow a letter, in a row that has `=` after its name"
  expect parse<Int>(
    "1 | 0\nx = {each("==a-", "a-=-", "->", "a>-", "[a)", "a~-")}"
  ) fails ParseError { problem: :misplaced(_), .. }

  expect parse<Int>("1     | 0\nx [a] = b-") fails ParseError { problem: :misplaced('['), .. }
}
