// Writes rows of marks as text.
part of timeline

// One line of a picture, before its margin is lined up with the others. The first of its cells is
// the one left of the ruler's first label.
data PaintedRow { margin: Text, separator: Char, cells: Text }

// An empty row, with a cell at each end for an arrow. So column 0 is at index 1.
fn Ruler.empty_cells(self) -> List<Char> {
  var cells = List.filled(@scale.width() + 2, ' ')
  for column in 0..@scale.width() {
    cells[column + 1] = if @time_at(column) is none { '~' } else { '-' }
  }

  cells
}

fn paint_lane(lane: PlacedLane, empty_cells: [Char]) -> List<PaintedRow> {
  width = empty_cells.size - 2
  var painted = List<PaintedRow>()
  for index, row in pack_lane(lane.marks, width) {
    var margin = if index == 0 {
      copy lane.name
    } else {
      " ".repeat(unicode.display_width(lane.name))
    }

    if row.letter is some(letter) { margin.add(" [{letter}]") }
    var cells = copy empty_cells
    for mark in row.marks {
      paint_mark(edit cells[first_column(mark) + 1..last_column(mark, width) + 2], mark)
    }

    painted.push(PaintedRow { margin, separator: row.separator, cells: text_of(cells).trim_end() })
  }

  painted
}

// `cells` runs from the mark's first column to its last.
fn paint_mark(edit cells: [Char], mark: Mark) {
  last = cells.size - 1
  match mark.kind {
    :event => cells[0] = mark.value
    :hold => {
      cells[0] = mark.value
      for edit cell in cells[1..last] {
        if cell == '-' { cell = '=' }
      }

      if mark.end is :unbounded { cells[last] = '>' }
    }
    :interval => {
      cells[0] = if cells[0] == ')' { '|' } else { opener(mark.start) }
      cells[last] = closer(mark.end)

      // The letter only covers a break if there's nowhere else for it.
      if last > 1 { cells[1 + (cells[1..last].find('-') else 0)] = mark.value }
    }
  }
}

table opener(start: Bound<Int>) -> Char {
  :closed(_) => '['
  :open(_)   => '('
  :unbounded => '<'
}

table closer(end: Bound<Int>) -> Char {
  :closed(_) => ']'
  :open(_)   => ')'
  :unbounded => '>'
}

fn Ruler.paint(self) -> PaintedRow {
  PaintedRow { margin: @step_text, separator: '|', cells: " {@labels_text}" }
}

// Pads the margins so that the separators are in one column, and ends each line with a newline.
fn line_up(rows: [PaintedRow]) -> Text {
  margin_width = rows.map(row => unicode.display_width(row.margin)).max() else 0
  var text = ""
  for row in rows {
    text.add("{unicode.pad_end(row.margin, margin_width)} {row.separator}{row.cells}\n")
  }

  text
}
