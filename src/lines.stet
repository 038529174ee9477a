// Cuts a diagram into lines, and each line into a margin and one cell for each column.
part of timeline

import unicode

type Line {
  number: Int,
  margin: Text,
  separator: Char,
  // The screen column of the separator, counted from 1.
  separator_column: Int,
  cells: List<Char>,
}

const separators = ascii_set("|=")

// Leaves out comments and blank lines.
fn read_lines(text: Str) -> List<Line> fails ParseError {
  var lines = List<Line>()
  for index, whole in text.lines() {
    content = whole.cut('#').0.trim_end()
    if not content.is_empty() { lines.push(read_line(index + 1, content)) }
  }

  lines
}

// A tab or a wide character is refused, since marks that look lined up would then be in different
// columns. A margin may have wide characters, because only its width matters.
fn read_line(number: Int, content: Str) -> Line fails ParseError {
  at = content.find_in(separators)
    else fail ParseError { line: number, column: 1, problem: :no_separator }
  margin = content[..at]
  for (offset, char) in unicode.char_indices(margin) {
    if char.is_unsafe_to_print() {
      column = unicode.display_width(margin[..offset]) + 1
      fail ParseError { line: number, column, problem: :not_one_column(char) }
    }
  }

  line = Line {
    number,
    margin: margin.trim(),
    separator: Char(content[at]),
    separator_column: unicode.display_width(margin) + 1,
    cells: content[at + 1..].char_list(),
  }

  for cell, char in line.cells {
    if not is_one_column(char) { fail line.error(cell, :not_one_column(char)) }
  }

  line
}

fn is_one_column(char: Char) -> Bool {
  unicode.is_printable(char)
    and unicode.char_width(char) == 1
    and not unicode.is_default_ignorable(char)
}

fn Line.error(self, cell: Int, take problem: ParseProblem) -> ParseError {
  ParseError { line: @number, column: @separator_column + 1 + cell, problem }
}

fn Line.margin_error(self, take problem: ParseProblem) -> ParseError {
  ParseError { line: @number, column: 1, problem }
}

fn text_of(cells: [Char]) -> Text {
  claim spells(result, cells)

  var text = ""
  for char in cells { text.push_char(char) }
  text
}

spec fn spells(text: Str, cells: [Char]) -> Bool {
  text.bytes == cells.flat_map(char => "{char}".bytes)
}
