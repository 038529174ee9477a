import timeline { Bound, Diagram, Event, Hold, Interval, Legend, Time }

pub type Color = amber | blue | crimson

pub fn colors() -> Legend<Color> { Legend([('a', :amber), ('b', :blue), ('c', :crimson)]) }

pub fn parse<T: Time>(text: Str) -> Diagram<T, Color> { timeline.parse<T, Color>(text, colors()) }

// The message that a diagram is refused with.
pub fn refusal<T: Time>(text: Str) -> Text {
  _ = parse<T>(text) catch error { return "{error}" }
  "accepted"
}

pub fn event(at: Int, value: Color) -> Event<Int, Color> { Event { at, value } }

pub fn interval(start: Bound<Int>, end: Bound<Int>, value: Color) -> Interval<Int, Color> {
  Interval { start, end, value }
}

pub fn hold(from: Int, until: Int?, value: Color) -> Hold<Int, Color> {
  Hold { from, until, value }
}

// Searches all of Unicode.
pub fn chars_where(is_wanted: fn(Char) -> Bool) -> List<Char> {
  List
    .filled_by(0x11_0000, code => u32(code))
    .filter_map(code => Char.of(code))
    .filter(char => is_wanted(char))
}

// The legend of the tests whose values are texts, in which Z has no letter.
pub fn capitals() -> Legend<Text> { Legend([('a', "A"), ('b', "B")]) }

pub fn parse_capitals<T: Time>(text: Str) -> Diagram<T, Text> {
  timeline.parse<T, Text>(text, capitals())
}

pub fn at<T: Time>(label: Str) -> T { T.read_label(label, none) else panic("it's a label") }

pub fn point<T: Time>(value: Str, label: Str) -> Event<T, Text> {
  Event { at: at<T>(label), value }
}

pub fn span<T: Time>(value: Str, start: Str, end: Str) -> Interval<T, Text> {
  Interval { start: :closed(at<T>(start)), end: :open(at<T>(end)), value }
}
