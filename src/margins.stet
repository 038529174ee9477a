// What a margin holds, and so what a lane can be named. Reading and drawing share these rules.
part of timeline

// Splits a margin such as `room [a]` into the lane's name and the row's letter.
fn split_margin(margin: Str) -> (Str, Char?) {
  (before, last_word) = unicode.split_suffix_where(margin, char => not is_padding(char))
  ['[', letter, ']'] = last_word.char_list() else return (margin, none)
  if not is_letter(letter) { return (margin, none) }
  (trim_margin(before), letter)
}

// Whether the name would be read back from a margin as it is.
fn is_lane_name(name: Str) -> Bool {
  not name.is_empty()
    and name == trim_margin(name)
    and is_margin_text(name)
    and split_margin(name).1 is none
}

fn is_margin_text(text: Str) -> Bool {
  text.chars.all(char => char is not '|' | '=' | '#' and not char.is_unsafe_to_print())
}

// Removes the padding from a margin or a name. One that shows nothing on the screen is empty.
fn trim_margin(margin: Str) -> Str {
  is_unseen = margin.chars.all(char => is_padding(char) or unicode.is_default_ignorable(char))
  if is_unseen { "" } else { unicode.trim_where(margin, is_padding) }
}

// Any space, even one with no width. Joiners are invisible too, but a word or an emoji can end in
// one.
fn is_padding(char: Char) -> Bool {
  char.is_space() or char is '\u{200b}' | '\u{2060}' | '\u{feff}'
}
