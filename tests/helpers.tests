import timeline { Bound, Diagram, Event, FitError, Hold, Interval, Lane, Legend, Mismatch, Time }

pub type Color = amber | blue | crimson

pub fn colors() -> Legend<Color> { Legend([('a', :amber), ('b', :blue), ('c', :crimson)]) }

pub fn parse<T: Time>(text: Str) -> Diagram<T, Color> { timeline.parse<T, Color>(text, colors()) }

// The message that a diagram is refused with.
pub fn refusal<T: Time>(text: Str) -> Text {
  _ = parse<T>(text) catch error { return "{error}" }
  "accepted"
}

pub fn event(at: Int, value: Color) -> Event<Int, Color> { Event { at, value } }

pub fn interval(start: Bound<Int>, end: Bound<Int>, value: Color) -> Interval<Int, Color> {
  Interval { start, end, value }
}

pub fn hold(from: Int, until: Int?, value: Color) -> Hold<Int, Color> {
  Hold { from, until, value }
}

// Searches all of Unicode.
pub fn chars_where(is_wanted: fn(Char) -> Bool) -> List<Char> {
  List
    .filled_by(0x11_0000, code => u32(code))
    .filter_map(code => Char.of(code))
    .filter(char => is_wanted(char))
}

// The legend of the tests whose values are texts, in which Z has no letter.
pub fn capitals() -> Legend<Text> { Legend([('a', "A"), ('b', "B")]) }

pub fn parse_capitals<T: Time>(text: Str) -> Diagram<T, Text> {
  timeline.parse<T, Text>(text, capitals())
}

pub fn at<T: Time>(label: Str) -> T { T.read_label(label, none) else panic("it's a label") }

pub fn point<T: Time>(value: Str, label: Str) -> Event<T, Text> {
  Event { at: at<T>(label), value }
}

pub fn span<T: Time>(value: Str, start: Str, end: Str) -> Interval<T, Text> {
  Interval { start: :closed(at<T>(start)), end: :open(at<T>(end)), value }
}

// The lane `x`, with A at each of these times.
pub fn a_at<T: Time>(times: [T]) -> Lane<T, Text> {
  Lane { name: "x", events: times.map(at => Event { at, value: "A" }) }
}

// The lane `x`, with A at the time of each label. There are spaces between the labels.
pub fn points<T: Time>(labels: Str) -> Lane<T, Text> {
  a_at(labels.words().map(label => at<T>(label)))
}

// The lanes' items are in order of time, and have to read back.
pub fn fit<T: Time>(lanes: [Lane<T, Text>], step: Str = "") -> Text {
  text = timeline.fit(lanes, capitals(), step)
  expect parse_capitals<T>(text).lanes == lanes
  text
}

pub fn fit_error<T: Time>(lanes: [Lane<T, Text>], step: Str = "") -> FitError<T> {
  text = timeline.fit(lanes, capitals(), step) catch FitError(error) { return error }
  panic("it was fitted as {text}")
}

// The picture that a check fails with, which has to be the one from `compare`.
pub fn failure<T: Time>(text: Str, actual: [Lane<T, Text>], inputs: [Str] = []) -> Text {
  diagram = parse_capitals<T>(text)
  diagram.check(actual, inputs) catch Mismatch { picture } {
    expect diagram.compare(actual, inputs) == picture
    return picture
  }

  "passed"
}
