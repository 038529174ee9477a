// Reads the ruler, which is a diagram's first line.
part of timeline

import ./scale { Scale, Sign, Step }

// Column 0 is the first label's, and `origin` is the number of cells before it. The rest is
// kept as it was written, to go above a drawing.
type Ruler<T: Time> {
  origin: Size,
  scale: Scale,
  margin_width: Int,
  step_text: Text,
  labels_text: Text,
}

// The ruler covers `cell_count` cells, since the lanes may run on past its last label.
fn read_ruler<T: Time>(line: Line, cell_count: Int) -> Ruler<T> fails ParseError {
  origin = line.cells.find_where(char => char != ' ') else fail line.error(0, :no_ruler)
  if line.separator != '|' { fail line.error(-1, :no_ruler) }
  var signs = read_signs<T>(line)
  step = if line.margin.is_empty() { infer_step(line, signs) } else { read_step<T>(line) }
  signs.grow_to(cell_count, :blank)
  ruled = Scale.new(signs[origin..], step) catch contradiction {
    fail line.error(origin + contradiction.column, match contradiction.kind {
      :off_scale(tick) => :off_scale(time_of<T>(tick).map(at => at.label()))
      :not_later => :not_later
    })
  }

  Ruler {
    origin,
    scale: ruled,
    margin_width: line.separator_column - 2,
    step_text: line.margin,
    labels_text: text_of(line.cells[origin..]),
  }
}

// Returns a sign for each cell. A label belongs to the column of its first character.
fn read_signs<T: Time>(line: Line) -> List<Sign> fails ParseError {
  var signs = List.filled(line.cells.size, Sign.blank), previous: T? = none
  for cell, char in line.cells {
    if char == '~' {
      if previous is none { fail line.error(cell, :stray_break) }
      signs[cell] = :skip
    } else if char != ' ' and (cell == 0 or ends_label(line.cells[cell - 1])) {
      rest = line.cells[cell..]
      label = text_of(rest[..rest.find_where(ends_label) else rest.size])
      at = T.read_label(label, previous) else fail line.error(cell, :bad_label(label))
      signs[cell] = :label(at.to_ticks())
      previous = at
    }
  }

  if line.cells.last() == '~' { fail line.error(line.cells.size - 1, :stray_break) }
  signs
}

fn ends_label(char: Char) -> Bool { char is ' ' | '~' }

fn read_step<T: Time>(line: Line) -> Step fails ParseError {
  if T.read_step(line.margin) is some(ticks) and Step.of(ticks) is some(step) { return step }
  fail line.margin_error(:bad_step(line.margin))
}

// Takes the step from the first two labels that have no break between them.
fn infer_step(line: Line, signs: [Sign]) -> Step fails ParseError {
  var previous: (Int, Int)? = none
  for cell, sign in signs {
    if sign is :skip { previous = none }
    :label(tick) = sign else continue
    if previous is some((left, earlier)) {
      elapsed = i128(tick) - earlier
      if elapsed <= 0 { fail line.error(cell, :not_later) }
      if elapsed % (cell - left) != 0 { fail line.error(cell, :uneven_step) }
      return Step.of(elapsed / (cell - left)) else fail line.error(cell, :off_scale(none))
    }

    previous = (cell, tick)
  }

  fail line.margin_error(:missing_step)
}

fn Ruler.time_at(self, column: Int) -> T? { time_of<T>(try @scale.tick_at(column)) }

fn time_of<T: Time>(tick: i128) -> T? { T.from_ticks(try Int.of(tick)) }
