// What the characters of a ruler mean, in the words that the claims on `parse` use.
part of timeline

// The line is a ruler whose labels can be read, and agree with one step.
spec fn is_ruler<T: Time>(line: Line, cell_count: Int) -> Bool {
  opaque
  origin = line.cells.find_where(char => char != ' ') else return false
  signs = signs_of<T>(line.cells, cell_count)
  line.separator == '|' and has_readable_labels<T>(line.cells) and any step: Step {
    shows_step<T>(line, signs, step) and scale.agrees(signs[origin..], step)
  }
}

// Each column has the time that this line gives it.
spec fn Ruler.is_read_from(self, line: Line) -> Bool {
  opaque
  signs = signs_of<T>(line.cells, @origin + @scale.width())
  line.cells.find_where(char => char != ' ') == @origin
    and @separator_column() == line.separator_column
    and any step: Step {
      shows_step<T>(line, signs, step)
        and scale.agrees(signs[@origin..], step)
        and @scale.is_ruled(signs[@origin..], step)
    }
}

spec fn Ruler.separator_column(self) -> Int { @margin_width + 2 }

// Each label is the time of the column of its first character.
spec fn Ruler.keeps_labels(self, line: Line) -> Bool {
  every cell in 0..line.cells.size {
    if starts_label(line.cells, cell) {
      latest_label<T>(line.cells, cell) is some(at)
        and @scale.tick_at(cell - @origin) == at.to_ticks()
    }
  }
}

// A step is never guessed. It's in the margin, or two labels with no break between them fix it.
spec fn shows_step<T: Time>(line: Line, signs: [Sign], step: Int) -> Bool {
  if line.margin.is_empty() { scale.has_span(signs) } else { T.read_step(line.margin) == step }
}

// Every label is a time, and every break is between two labels.
spec fn has_readable_labels<T: Time>(cells: [Char]) -> Bool {
  cells.last() != '~'
    and every cell, char in cells { char == ' ' or latest_label<T>(cells, cell) is not none }
}

// There's a sign for each cell, and for any beyond them up to `count`.
spec fn signs_of<T: Time>(cells: [Char], count: Int) -> [Sign] {
  range_list(0, max(count, cells.size)).map(cell => sign_at<T>(cells, cell))
}

spec fn sign_at<T: Time>(cells: [Char], cell: Int) -> Sign {
  if cells.get(cell) == '~' { return :skip }
  if starts_label(cells, cell) and latest_label<T>(cells, cell) is some(at) {
    :label(at.to_ticks())
  } else {
    :blank
  }
}

// The time of the last label that starts at or before this cell. Each label is read in the light of
// the one just before it.
spec fn latest_label<T: Time>(cells: [Char], cell: Int) -> T? {
  if cell < 0 { return none }
  previous = latest_label<T>(cells, cell - 1)
  if not starts_label(cells, cell) { return previous }
  if read_label_at<T>(cells, cell, previous) returns at { at } else { none }
}

spec fn starts_label(cells: [Char], cell: Int) -> Bool {
  is_in_label(cells, cell) and not is_in_label(cells, cell - 1)
}

spec fn is_in_label(cells: [Char], cell: Int) -> Bool {
  0 <= cell < cells.size and cells[cell] is not ' ' | '~'
}
