// Cuts a diagram into lines, and each line into a margin and one cell for each column.
part of timeline

import unicode

type Line {
  number: Int,
  margin: Text,
  separator: Char,
  // The screen column of the separator, counted from 1.
  separator_column: Int,
  cells: List<Char>,
}

const separators = ascii_set("|=")

// Leaves out comments and blank lines.
fn read_lines(text: Str) -> List<Line> fails ParseError {
  // No line is refused for its characters, unless one of them breaks a rule.
  claim succeeds == every whole in text.lines() {
    content_of(whole).is_empty()
      or (not content_of(whole).has('#') and has_columns(content_of(whole)))
  }

  // No other line is left out, and none is moved or repeated.
  claim if succeeds {
    result.map(line => line.number - 1)
      == range_list(0, text.lines().size).filter(at => not content_of(text.lines()[at]).is_empty())
  }

  claim if succeeds {
    every line in result {
      text.lines().get(line.number - 1) is some(whole) and line.is_cut_from(content_of(whole))
    }
  }

  var lines = List<Line>()
  for index, whole in text.lines() {
    content = read_content(index + 1, whole)
    if not content.is_empty() { lines.push(read_line(index + 1, content)) }
  }

  lines
}

// Removes the comment. A `#` that touches anything is refused, since it was most likely meant as a
// mark or as part of a name, and a comment would hide the rest of the line.
fn read_content(number: Int, line: Str) -> Str fails ParseError {
  claim succeeds == not content_of(line).has('#')
  claim if succeeds { result == content_of(line) }

  (before, some(after)) = line.cut('#') else return trim_line_end(line)
  is_alone = is_gap(before.char_list().last()) and is_gap(after.char_list().first())

  // Only the first `#` matters, since either the rest are in its comment or the line is refused.
  prove line[..before.size] == before and line[before.size + 1..] == after

  // There's no `#` before it, so no comment begins there.
  prove every at in 0..before.size { not stands_alone(line, at) }
  prove stands_alone(line, before.size) == is_alone
  prove range_list(0, line.size)[before.size] == before.size

  if not is_alone {
    column = unicode.display_width(before) + 1
    fail ParseError { line: number, column, problem: :stray_hash }
  }

  trim_line_end(before)
}

// `trim_end` only knows ASCII's white space.
fn trim_line_end(line: Str) -> Str {
  // It drops all of the white space at the end, and nothing else.
  claim line.starts_with(result)
  claim every char in line[result.size..].char_list() { char.is_space() }
  claim if result.char_list().last() is some(char) { not char.is_space() }
  claim result.has('#') == line.has('#')

  (kept, dropped) = unicode.split_suffix_where(line, char => char.is_space())
  proof ends_with_char(kept)
  proof hash_is_a_char(dropped)
  kept
}

// `neighbor` is none at the edge of the line.
fn is_gap(neighbor: Char?) -> Bool { neighbor.map(char => char.is_space()) else true }

// A tab or a wide character is refused, since marks that look lined up would then be in different
// columns. A margin may have wide characters, because only its width matters.
fn read_line(number: Int, content: Str) -> Line fails ParseError {
  claim succeeds == has_columns(content)
  claim if succeeds { result.number == number and result.is_cut_from(content) }

  at = content.find_in(separators)
    else fail ParseError { line: number, column: 1, problem: :no_separator }
  margin = content[..at]
  for done, char in margin.char_list() {
    if char.is_unsafe_to_print() {
      column = unicode.display_width(margin.first_chars(done)) + 1
      fail ParseError { line: number, column, problem: :not_one_column(char) }
    }
  }

  line = Line {
    number,
    margin: trim_margin(margin),
    separator: Char(content[at]),
    separator_column: unicode.display_width(margin) + 1,
    cells: content[at + 1..].char_list(),
  }

  for cell, char in line.cells {
    if not is_one_column(char) { fail line.error(cell, :not_one_column(char)) }
  }

  line
}

fn is_one_column(char: Char) -> Bool {
  claim result == fills_one_column(char)

  if char is ' '..='~' { return true }
  unicode.is_printable(char)
    and unicode.char_width(char) == 1
    and not unicode.is_default_ignorable(char)
}

fn Line.error(self, cell: Int, take problem: ParseProblem) -> ParseError {
  ParseError { line: @number, column: @separator_column + 1 + cell, problem }
}

fn Line.margin_error(self, take problem: ParseProblem) -> ParseError {
  ParseError { line: @number, column: 1, problem }
}

fn text_of(cells: [Char]) -> Text {
  claim spells(result, cells)

  var text = ""
  for char in cells { text.push_char(char) }
  text
}

// All of the line up to its comment, if it has one, but for any white space at the end.
spec fn content_of(line: Str) -> Str {
  comment = range_list(0, line.size).find_where(at => stands_alone(line, at))
  trim_line_end(line[..comment else line.size])
}

// There's a `#` here, with white space or the edge of the line on each side.
spec fn stands_alone(line: Str, at: Int) -> Bool {
  line.get(at) == '#'
    and (if line[..at].char_list().last() is some(left) { left.is_space() })
    and (if line[at + 1..].char_list().first() is some(right) { right.is_space() })
}

// There's a separator, the margin is safe to print, and each cell is one column wide.
spec fn has_columns(content: Str) -> Bool {
  at = content.bytes.find_where(byte => byte is '|' | '=') else return false
  (every char in content[..at].char_list() { not char.is_unsafe_to_print() })
    and every char in content[at + 1..].char_list() { fills_one_column(char) }
}

spec fn fills_one_column(char: Char) -> Bool {
  unicode.char_width(char) == 1
    and unicode.is_printable(char)
    and not unicode.is_default_ignorable(char)
}

// Each cell is one column wide, so cell 0 is just right of the separator on the screen, and so on.
spec fn Line.is_cut_from(self, content: Str) -> Bool {
  at = content.bytes.find_where(byte => byte is '|' | '=') else return false
  @separator == Char(content[at])
    and @margin == trim_margin(content[..at])
    and @separator_column == unicode.display_width(content[..at]) + 1
    and @cells == content[at + 1..].char_list()
    and every char in @cells { unicode.char_width(char) == 1 }
}

spec fn spells(text: Str, cells: [Char]) -> Bool {
  text.bytes == cells.flat_map(char => "{char}".bytes)
}
