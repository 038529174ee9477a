// A margin means what it looks like, whichever spaces it's padded with.
import timeline { Lane }
import unicode
import ./helpers { Color, chars_where, event, parse, refusal }

test "a row that's padded with full-width spaces continues its lane" {
  expect parse<Int>("1    | 0\n会議 | a-\n\u{3000}\u{3000} | -b").lanes
    == [Lane { name: "会議", events: [event(0, :amber), event(1, :blue)] }]
}

fn safe_where(is_wanted: fn(Char) -> Bool) -> List<Char> {
  chars_where(char => is_wanted(char) and not char.is_unsafe_to_print())
}

// Unicode's spaces, and the three that have no width.
fn spaces() -> List<Char> {
  safe_where(char => char.is_space()) + "\u{200b}\u{2060}\u{feff}".char_list()
}

// Lines up rows under a ruler. Each `_` in a margin stands for `pad`.
fn padded(pad: Char, rows: [(Str, Str)]) -> Text {
  ([("_1_", "0")] + rows)
    .map(((margin, cells)) => "{unicode.pad_end(margin.replace("_", "{pad}"), 20)}| {cells}\n")
    .join("")
}

test "any space pads a margin as an ordinary one does" {
  rows = [("_x__y_", "a"), ("_", "-b"), ("__[c]_", "[)"), ("z_[a]", "[)"), ("w_ [b]", "[)")]
  for space in spaces() {
    var expected = copy parse<Int>(padded(' ', rows)).lanes
    expected[0].name = "x{space}{space}y"
    expect parse<Int>(padded(space, rows)).lanes == expected
    expect refusal<Int>(padded(space, [("x", "a"), ("x_", "b")])).contains("`x` is already a lane")
  }
}

test "a margin that shows nothing never starts a lane" {
  for unseen in spaces() + safe_where(unicode.is_default_ignorable) {
    lanes = parse<Int>("1    | 0\nx    | a\n{unicode.pad_end("{unseen}", 5)}| -b").lanes
    expect lanes == [Lane { name: "x", events: [event(0, :amber), event(1, :blue)] }]
  }
}

test "a name that shows nothing, or has a space at one end, can't be drawn" {
  names = spaces().flat_map(space => ["{space}", "{space}x", "x{space}", "x{space}[a]"].list())
    + safe_where(unicode.is_default_ignorable).map(unseen => "{unseen}")
  diagram = parse<Int>("1 | 0")
  for name in names {
    expect diagram.compare([Lane<Int, Color> { name }]).contains("its name wouldn't read back")
  }
}
