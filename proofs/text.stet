// How a text's bytes show in its characters.
part of timeline

proof fn ends_with_char(text: Str) {
  claim every at in 0..text.size {
    if utf8_whole(text, at) and at + utf8_width(text[at]) == text.size {
      text.char_list().last() is some(char) and Int(char) == utf8_point(text, at)
    }
  } by {
    if utf8_whole(text, at) and at + utf8_width(text[at]) == text.size { utf8_chars_cut(text, at) }
  }
}

proof fn hash_is_a_char(text: Str) {
  claim if text.has('#') { text.char_list().has('#') }
}
