// Types of time that a caller might write. Between them, they use each optional member of `Time`.
import timeline { Event, Lane, Legend, ParseError, ParseProblem, Time }
import ./helpers { a_at, failure, fit, fit_error, parse_capitals, points }
import ./plans { label }

// A position in music of four beats to the bar, written as 2.3. Both count from 1.
data Beat { bar: Int, beat: Int }

Beat is Time {
  fn to_ticks(self) -> Int { (@bar - 1) * 4 + @beat - 1 }

  fn from_ticks(ticks: Int) -> Beat? {
    Beat { bar: ticks.floor_div(4) + 1, beat: ticks.floor_mod(4) + 1 }
  }

  fn read_step(step: Str) -> Int? { step.to_int() }
  fn label(self) -> Text { "{@bar}.{@beat}" }
  fn read_label(label: Str, _previous: Beat?) -> Beat? {
    (bar, beat) = label.cut('.')
    found = Beat { bar: try bar.to_int(), beat: try (try beat).to_int() }
    if 1 <= found.bar <= 9999 and 1 <= found.beat <= 4 { found } else { none }
  }
}

test "a ruler can be labeled in the caller's own type" {
  diagram = timeline.parse<Beat, Text>(
    """
           | 1.1 3.1
      drum | x--x-x-
      """,
    Legend([('x', "hit")]),
  )
  expect diagram.lane("drum").events.map(event => event.at.label()) == ["1.1", "2.3", "3.3"]

  offbeat = Lane {
    name: "drum",
    events: [Event<Beat, Text> { at: Beat { bar: 2, beat: 2 }, value: "hit" }],
  }

  expect diagram.draw([offbeat]) fails error
    and "{error}".contains("2.2 falls between the columns at 2.1 and 2.3")
  expect diagram.compare([offbeat])
    .starts_with("# refitted, since the diagram has no column for 2.2\n1    | 1.1  2.2  3.3\n")
}

test "a type whose steps are numbers is fitted with nothing added" {
  beats = [(1, 1), (2, 2), (26, 1)].map(((bar, beat)) => Beat { bar, beat })
  expect fit([a_at(beats)]) == "5 | 1.1 ~ 26.1\nx | aa--~~a---\n"
  expect "{fit_error([a_at(beats + [Beat { bar: 0, beat: 1 }])])}"
    == "can't fit a ruler: no label would read back as 0.1"
}

// Its steps are lengths, and its `read_step` overflows on a week.
data Picos { count: Int }

Picos is Time {
  fn to_ticks(self) -> Int { @count }
  fn from_ticks(ticks: Int) -> Picos? { Picos { count: ticks } }
  fn read_label(label: Str, _previous: Picos?) -> Picos? { Picos { count: try label.to_int() } }
  fn read_step(step: Str) -> Int? { (try Duration.read_step(step)) * 1_000_000_000 }
  fn label(self) -> Text { "{@count}" }
}

test "a type whose steps are lengths is fitted with nothing added, if a round one fits" {
  expect fit([points<Picos>("0 10000000000")]) == "10us | 0\nx    | aa\n"
  expect fit_error([points<Picos>("0 7")]).problem is none
}

// Its steps are such as 2f, and a label is the frame's number and then a mark.
data Frame { number: Int }

const marks: List<Text> = ["f", "′", " f", "~f", "#", "コマ", "\n"]

Frame is Time {
  fn to_ticks(self) -> Int { @number }
  fn from_ticks(ticks: Int) -> Frame? { Frame { number: ticks } }
  fn read_step(step: Str) -> Int? { (try step.strip_suffix("f")).to_int() }
  fn label(self) -> Text { "{@number}{marks[@number / 100]}" }
  fn read_label(label: Str, _previous: Frame?) -> Frame? {
    Frame { number: try label[..label.skip(0, ascii_set("0123456789"))].to_int() }
  }
}

test "a type whose steps aren't numbers or lengths needs to be given a step" {
  frames = [points<Frame>("96 108 118")]
  expect fit_error(frames).problem == :no_round_step
  expect fit(frames, "2f") == "2f | 96f   108′ 118′\nx  | a-----a----a---\n"
}

test "a label is named if a ruler wouldn't take it as one word, with a column for each character" {
  frame = Frame { number: each(2..marks.size) * 100 }
  expect fit_error([a_at([frame])], "1f").times() == [frame]
}

// It has round steps and short labels of its own.
data Bar { number: Int }

Bar is Time {
  fn to_ticks(self) -> Int { @number }
  fn from_ticks(ticks: Int) -> Bar? { Bar { number: ticks } }
  fn read_label(label: Str, _previous: Bar?) -> Bar? { Bar { number: try label.to_int() } }
  fn read_step(step: Str) -> Int? { (try step.strip_suffix(" bars")).to_int() }
  fn label(self) -> Text { "bar {@number}" }
  fn ruler_label(self, _previous: Bar?) -> Text { "{@number}" }
  fn round_steps() -> List<Text> { ["1 bars", "4 bars", "16 bars"] }
}

test "a type can list its own round steps, and write its own labels" {
  expect fit([points<Bar>("1 9 33")]) == "4 bars | 1 9     33\nx      | a-a-----a-\n"
}

// Its labels count on from the one before.
data Lap { number: Int }

Lap is Time {
  fn to_ticks(self) -> Int { @number }
  fn from_ticks(ticks: Int) -> Lap? { Lap { number: ticks } }
  fn read_step(step: Str) -> Int? { step.to_int() }
  fn label(self) -> Text { "{@number}" }

  fn read_label(label: Str, previous: Lap?) -> Lap? {
    from = if label.starts_with("+") { (try previous).number } else { 0 }
    Lap { number: from + (try label.to_int()) }
  }

  fn ruler_label(self, previous: Lap?) -> Text {
    if previous is some(before) { "+{@number - before.number}" } else { "{@number}" }
  }
}

test "a type that writes its own labels is given the one before, with or without a break" {
  expect fit([points<Lap>("7 10 50")]) == "1 | 7  +3 ~ +40\nx | a--a--~~a--\n"
}

// Its labels only count on from the one before if there's no break between them.
data Mile { number: Int }

Mile is Time {
  fn to_ticks(self) -> Int { @number }
  fn from_ticks(ticks: Int) -> Mile? { Mile { number: ticks } }
  fn read_step(step: Str) -> Int? { step.to_int() }
  fn label(self) -> Text { "{@number}" }

  fn read_label(label: Str, previous: Mile?) -> Mile? {
    from = if label.starts_with("+") { (try previous).number } else { 0 }
    Mile { number: from + (try label.to_int()) }
  }

  fn ruler_label_without_break(self, previous: Mile) -> Text { "+{@number - previous.number}" }
}

test "a type can write a shorter label where no break comes before it" {
  expect fit([points<Mile>("7 10 50")]) == """
    1 | 7  +3 ~ 50
    x | a--a--~~a-

    """
}

// It refuses a label with a comma, and any two labels that are one space apart, since `1,000` and
// `1 000` could each be a thousand.
data Page { number: Int }

Page is Time {
  fn to_ticks(self) -> Int { @number }
  fn from_ticks(ticks: Int) -> Page? { Page { number: ticks } }
  fn read_label(label: Str, _previous: Page?) -> Page? { Page { number: try label.to_int() } }
  fn read_step(step: Str) -> Int? { step.to_int() }
  fn label(self) -> Text { "{@number}" }
  fn problem_with_pair(_first: Str, second: Str) -> ParseProblem? { :bad_label(second) }

  fn problem_with_label(label: Str) -> ParseProblem? {
    if label.has(',') { :misplaced(',') } else { none }
  }
}

test "a type can refuse a label with a problem of its choice" {
  expect parse_capitals<Page>("1 | 1,000") fails ParseError {
    line: 1,
    column: 5,
    problem: :misplaced(','),
  }
}

test "a type can refuse a label that's one space after another, and fitting then leaves it out" {
  expect parse_capitals<Page>("1 | 0 2") fails ParseError {
    line: 1,
    column: 7,
    problem: :bad_label("2"),
  }

  expect fit([points<Page>("0 2 3")]) == """
    1 | 0  3
    x | a-aa

    """
}

test "a comparison is only refitted if a round step fits" {
  expect failure("1us | 0\nx   | a", [points<Picos>("2000000000")]).starts_with("# refitted")
  expect failure("1us | 0\nx   | a", [points<Picos>("7")]).ends_with("7 is off the ruler\n")
  expect failure("1f | 0f\nx  | a", [points<Frame>("7")]).ends_with("7f is off the ruler\n")
}

// It borrows Int's way of reading.
data Cycle { count: Int }

Cycle is Time {
  fn to_ticks(self) -> Int { @count }
  fn from_ticks(ticks: Int) -> Cycle? { Cycle { count: ticks } }
  fn read_step(step: Str) -> Int? { Int.read_step(step) }
  fn label(self) -> Text { "{@count}" }
  fn read_label(label: Str, _previous: Cycle?) -> Cycle? {
    Cycle { count: try Int.read_label(label, none) }
  }
}

test "a label of the caller's own type can begin with a zero" {
  expect timeline.parse<Cycle, Int>("1 | 05", Legend([])).time_at(0) == Cycle { count: 5 }
}
