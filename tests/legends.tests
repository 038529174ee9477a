// What a legend's letters can be: any characters that are one column wide and aren't notation.
import timeline { Event, Hold, Interval, Lane, Legend }
import unicode
import ./helpers { chars_where }

test "a legend's letters are distinct, and can't be mistaken for the notation" {
  expect Legend<Int>.new([('a', 1), ('a', 2)]) fails :repeated_letter('a')
  expect Legend<Int>.new([(each('-', '[', '#', ' ', '\u{a0}', '\t', '会'), 1)]) fails :not_a_letter(
    _
  )
}

test "symbols are read and drawn as letters" {
  text = "1 | 0\nx | ●-[█-)\n"
  diagram = timeline.parse<Int, Text>(text, Legend([('●', "on"), ('█', "busy")]))
  expect diagram.lane("x") == Lane<Int, Text> {
    name: "x",
    events: [Event { at: 0, value: "on" }],
    intervals: [Interval { start: :closed(2), end: :open(5), value: "busy" }],
  }

  expect diagram.draw(diagram.lanes) == text
}

fn can_be_letter(char: Char) -> Bool {
  unicode.char_width(char) == 1
    and unicode.is_printable(char)
    and not unicode.is_default_ignorable(char)
    and not " -=~[]()<>|#".contains("{char}")
}

// Each letter is an event, names an interval from inside and from the margin, and is held.
test "every character that can be a letter is read and drawn in each place that one can be" {
  letters = chars_where(can_be_letter)
  expect letters.has('a') and letters.has('ｱ') and letters.has('𝄞')
  for letter in letters {
    text = """
      1     | 0
      x     | {letter}[{letter})-
      y [{letter}] | [)---
      z     = -{letter}=={letter}>

      """
    diagram = timeline.parse<Int, Char>(text, Legend([(letter, letter)]))
    expect diagram.lanes == [
      Lane<Int, Char> {
        name: "x",
        events: [Event { at: 0, value: letter }],
        intervals: [Interval { start: :closed(1), end: :open(3), value: letter }],
      },
      Lane { name: "y", intervals: [Interval { start: :closed(0), end: :open(1), value: letter }] },
      Lane {
        name: "z",
        holds: [
          Hold { from: 1, until: 4, value: letter },
          Hold { from: 4, until: none, value: letter },
        ],
      },
    ]
    expect diagram.draw(diagram.lanes) == text
  }
}
