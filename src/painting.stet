// Writes rows of marks as text.
part of timeline

// One line of a picture, before it's lined up with the others. A row has a margin, a separator and
// cells, of which the first is the one left of the ruler's first label.
type PaintedRow = row(Text, Char, Text) | comment(Text)

// An empty row, with a cell at each end for an arrow. So column 0 is at index 1.
fn Ruler.empty_cells(self) -> List<Char> {
  var cells = List.filled(@scale.width() + 2, ' ')
  for column in 0..@scale.width() {
    cells[column + 1] = if @time_at(column) is none { '~' } else { '-' }
  }

  cells
}

fn paint_lane(lane: PlacedLane, empty_cells: [Char]) -> List<PaintedRow> {
  width = empty_cells.size - 2
  var painted = List<PaintedRow>()
  for index, row in pack_lane(lane.marks, width) {
    var margin = if index == 0 {
      copy lane.name
    } else {
      " ".repeat(unicode.display_width(lane.name))
    }

    if row.letter is some(letter) { margin.add(" [{letter}]") }
    var cells = copy empty_cells
    for mark in row.marks {
      paint_mark(edit cells[first_column(mark) + 1..last_column(mark, width) + 2], mark)
    }

    painted.push(:row(margin, row.separator, text_of(cells).trim_end()))
  }

  painted
}

// `cells` runs from the mark's first column to its last.
fn paint_mark(edit cells: [Char], mark: Mark) {
  last = cells.size - 1
  match mark.kind {
    :event => cells[0] = mark.value
    :hold => {
      cells[0] = mark.value
      for edit cell in cells[1..last] {
        if cell == '-' { cell = '=' }
      }

      if mark.end is :unbounded { cells[last] = '>' }
    }
    :interval => {
      cells[0] = if cells[0] == ')' { '|' } else { opener(mark.start) }
      cells[last] = closer(mark.end)

      // The letter only covers a break if there's nowhere else for it.
      if last > 1 { cells[1 + (cells[1..last].find('-') else 0)] = mark.value }
    }
  }
}

table opener(start: Bound<Int>) -> Char {
  :closed(_) => '['
  :open(_)   => '('
  :unbounded => '<'
}

table closer(end: Bound<Int>) -> Char {
  :closed(_) => ']'
  :open(_)   => ')'
  :unbounded => '>'
}

fn Ruler.paint(self) -> PaintedRow { :row(@step_text, '|', " {@labels_text}") }

// Pads the margins so that the separators are in one column, and ends each line with a newline.
// That's the ruler's own column if there's room, so that a row can be pasted into the diagram.
fn Ruler.line_up(self, rows: [PaintedRow]) -> Text {
  var width = @margin_width, text = ""
  for row in rows {
    if row is :row(margin, _, _) { width = max(width, unicode.display_width(margin)) }
  }

  for row in rows {
    match row {
      :row(margin, separator, cells) =>
        text.add("{unicode.pad_end(margin, width)} {separator}{cells}\n")
      :comment(comment) => for line in comment.lines() { text.add("# {line}\n") }
    }
  }

  text
}
