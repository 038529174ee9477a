// The caller's names for the letters in a diagram.
part of timeline

// Its values may be the cases of a variant, texts, records or anything else that has `==`.
pub type Legend<V: Equal + Copy + Owned> { values: Map<Char, V> }
  claim every letter, _ in @values { is_letter(letter) }

pub type LegendError = not_a_letter(Char) | repeated_letter(Char)

LegendError is Shown {
  fn text(self) -> Text {
    match self {
      :not_a_letter(char) => "`{char}` is part of the notation, or isn't one column wide"
      :repeated_letter(char) => "`{char}` is in the legend twice"
    }
  }
}

// A letter is any character that's one column wide and has no other meaning, so digits and symbols
// such as * count too. Two letters may have the same value, and then the first is the one drawn.
pub fn Legend.new(entries: [(Char, V)]) -> Legend<V> fails LegendError {
  claim succeeds == every at, entry in entries {
    fills_one_column(entry.0)
      and not is_notation(entry.0)
      and every earlier in 0..at { entries[earlier].0 != entry.0 }
  }

  var values = Map<Char, V>()
  for done, (letter, value) in entries {
    invariant every char: Char {
      values.has(char) == any entry in entries[..done] { entry.0 == char }
    }

    if not is_letter(letter) { fail :not_a_letter(letter) }
    if values.has(letter) { fail :repeated_letter(letter) }
    values[letter] = value
  }

  Legend { values }
}

fn is_letter(char: Char) -> Bool {
  is_one_column(char)
    and char is not ' ' | '-' | '=' | '~' | '[' | ']' | '(' | ')' | '<' | '>' | '|' | '#'
}

spec fn is_notation(char: Char) -> Bool {
  char is ' ' | '#' | '|' | '=' | '-' | '~' | '[' | ']' | '(' | ')' | '<' | '>'
}

fn Legend.letter_of(self, value: V) -> Char? {
  claim result == @values.entry_list().first_where(entry => entry.value == value)?.key

  for letter, each in @values {
    if each == value { return letter }
  }

  none
}
