// A `#` begins a comment if it stands alone, and is refused anywhere else outside one.
import timeline { Lane, ParseError }
import unicode
import ./helpers { chars_where, event, parse, refusal }

test "a `#` that touches a mark is refused" {
  expect refusal<Int>("1 | 0\nx | a--##--b")
    == "line 2, column 8: a comment's `#` needs a space on each side, and `#` has no other meaning"
  expect parse<Int>("1 | 0\nx | a--b# note") fails ParseError { line: 2, column: 9, .. }
  expect parse<Int>("1 | 0\nx | a--b #note") fails ParseError { line: 2, column: 10, .. }
  expect parse<Int>("1    | 0\n会議 | a#") fails ParseError { line: 2, column: 9, .. }
}

test "a `#` that touches a name or a label is refused" {
  expect parse<Int>("1  | 0\n#1 | a--b") fails ParseError { line: 2, column: 1, .. }
  expect parse<Int>("1 | 0    5#10") fails ParseError { line: 1, column: 11, .. }
}

test "a `#` that stands alone begins a comment, which may have others" {
  diagram = parse<Int>("""
    # see #12
    1 | 0  # ms
    x | a--b # bug#7
    #   ^
    #
    """)
  expect diagram.lane("x").events == [event(0, :amber), event(3, :blue)]
}

test "a `#` that stands alone among marks begins a comment" {
  diagram = parse<Int>("# see #12\n1 | 0  # ms\nx | a  #  b\n#   ^\n#")
  expect diagram.lane("x").events == [event(0, :amber)]
}

test "a lane named `# of jobs` is a comment, so an empty result passes" {
  diagram = parse<Int>("""
    1         | 0
    # of jobs | a--b
    """)
  expect diagram.lanes.is_empty()
  expect diagram.check([]) succeeds
}

test "commenting out a lane's first row gives its other rows to the lane above" {
  diagram = parse<Int>("""
    1 | 0
    x | a
    # y | b
      | -a
    """)
  expect diagram.lanes == [Lane { name: "x", events: [event(0, :amber), event(1, :amber)] }]
}

const lines: List<Text> = [
  "1          | 0    5  ~ 20",
  "",
  " 会議 [a]  | [--)  b ~~c",
  "light  two = a=b-  a=~~=>",
]

fn with_line(index: Int, line: Str) -> Text {
  (lines[..index] + [line] + lines[index + 1..]).join("\n")
}

test "wherever a `#` is put, it's refused just there, or it stands alone and ends its line" {
  expect parse<Int>(lines.join("\n")) succeeds
  for index, line in lines {
    for at in 0..=line.size {
      before = line.slice(0, at) else continue
      text = with_line(index, "{before}#{line[at..]}")
      if " {before}".ends_with(" ") and "{line[at..]} ".starts_with(" ") {
        shorter = with_line(index, before)
        expect refusal<Int>(text) == refusal<Int>(shorter)
        if refusal<Int>(text) == "accepted" {
          expect parse<Int>(text).lanes == parse<Int>(shorter).lanes
        }
      } else {
        expect stray_hash_in(text) == (index + 1, unicode.display_width(before) + 1)
      }
    }
  }
}

fn stray_hash_in(text: Str) -> (Int, Int)? {
  _ = parse<Int>(text) catch ParseError { line, column, problem: :stray_hash } {
    return (line, column)
  }

  none
}

// U+3000 is the last of Unicode's spaces.
test "any white space sets a `#` apart, and no other character does" {
  for char in chars_where(char => char <= '\u{3100}' or unicode.is_default_ignorable(char)) {
    if char.is_space() {
      expect parse<Int>("1 | 0\nx | a #{char}\n").lane("x").events == [event(0, :amber)]
      expect parse<Int>("1 | 0\nx | a{char}# b").lane("x").events == [event(0, :amber)]
    } else if char != '#' {
      expect stray_hash_in("1 | 0\nx | a #{char}b") == (2, 7)
      expect stray_hash_in("1 | 0\nx | a{char}# b") == (2, unicode.display_width("x | a{char}") + 1)
    }
  }
}

test "a full-width or no-break space is dropped before a comment, and at the end of a line" {
  text = each(
    "1 | 0\n\u{3000}# note\nx | a--b",
    "1 | 0\nx | a--b\u{3000}# note",
    "1 | 0\u{a0}# note\nx | a--b",
    "1 | 0\n\u{3000}\nx | a--b\u{3000}",
  )

  expect parse<Int>(text).lanes == [Lane { name: "x", events: [event(0, :amber), event(3, :blue)] }]
}

test "a full-width space is refused among marks, and one with no width can't set a `#` apart" {
  expect refusal<Int>("1 | 0\nx | a\u{3000}b") == "line 2, column 6: U+3000 isn't one column wide"
  expect stray_hash_in("1 | 0\nx | a--b\u{200b}# note") == (2, 9)
}

test "any white space can end any line, and only the ordinary one can be among marks or labels" {
  plain = parse<Int>(lines.join("\n"))
  for space in chars_where(char => char.is_space() and char != '\n') {
    for index, line in lines {
      for end in ["_", "_ _", " _ ", "_# note", " __ #_note_"] {
        diagram = parse<Int>(with_line(index, line + end.replace("_", "{space}")))
        expect diagram.lanes == plain.lanes and diagram.draw([]) == plain.draw([])
        for column in 0..20 { expect diagram.time_at(column) == plain.time_at(column) }
      }
    }

    if space == ' ' { continue }
    for text in ["1 | 0{space}2", "1 | 0\nx | a{space}b", "1 | 0\nx |{space}a # note"] {
      expect refusal<Int>(text)
        .ends_with("U+{Int(space).hex(4).upper_ascii()} isn't one column wide")
    }
  }
}
