import timeline { Bound, Diagram, Event, Hold, Interval, Legend }

pub type Color = amber | blue | crimson

pub fn colors() -> Legend<Color> { Legend([('a', :amber), ('b', :blue), ('c', :crimson)]) }

pub fn parse(text: Str) -> Diagram<Int, Color> { timeline.parse<Int, Color>(text, colors()) }

// The message that a diagram is refused with.
pub fn refusal(text: Str) -> Text {
  _ = parse(text) catch error { return "{error}" }
  "accepted"
}

pub fn event(at: Int, value: Color) -> Event<Int, Color> { Event { at, value } }

pub fn interval(start: Bound<Int>, end: Bound<Int>, value: Color) -> Interval<Int, Color> {
  Interval { start, end, value }
}

pub fn hold(from: Int, until: Int?, value: Color) -> Hold<Int, Color> {
  Hold { from, until, value }
}

// Searches all of Unicode.
pub fn chars_where(is_wanted: fn(Char) -> Bool) -> List<Char> {
  List
    .filled_by(0x11_0000, code => u32(code))
    .filter_map(code => Char.of(code))
    .filter(char => is_wanted(char))
}
