// Reads the ruler, which is a diagram's first line.
part of timeline

import ./scale { Scale, Sign, Step }

// Column 0 is the first label's, and `origin` is the number of cells before it. The rest is
// kept as it was written, to go above a drawing.
type Ruler<T: Time> {
  origin: Size,
  scale: Scale,
  step: Step,
  margin_width: Int,
  step_text: Text,
  labels_text: Text,
}

// The ruler covers `cell_count` cells, since the lanes may run on past its last label.
fn read_ruler<T: Time>(line: Line, cell_count: Int) -> Ruler<T> fails ParseError {
  claim succeeds == is_ruler<T>(line, cell_count)
  claim if succeeds { result.is_read_from(line) and result.keeps_labels(line) }

  origin = line.cells.find_where(char => char != ' ') else fail line.error(0, :no_ruler)
  if line.separator != '|' { fail line.error(-1, :no_ruler) }
  var signs = read_signs<T>(line)
  signs.grow_to(cell_count, :blank)
  prove signs == signs_of<T>(line.cells, cell_count)
  prove every at in 0..origin { signs[at] is :blank }
  prove every step: Step {
    if scale.agrees(signs[origin..], step) { scale.spans_have_step(signs, step) }
  } by {
    scale.spans_agree(signs, origin, step)
  }

  step = if line.margin.is_empty() { infer_step(line, signs) } else { read_step<T>(line) }
  ruled = Scale.new(signs[origin..], step) catch contradiction {
    fail line.error(origin + contradiction.column, match contradiction.kind {
      :off_scale(tick) => :off_scale(time_of<T>(tick).map(at => at.label()))
      :not_later(tick) => :not_later(time_of<T>(tick).map(at => at.label()))
    })
  }

  prove signs == signs_of<T>(line.cells, origin + ruled.width())
  prove shows_step<T>(line, signs, step)

  Ruler {
    origin,
    scale: ruled,
    step,
    margin_width: line.separator_column - 2,
    step_text: line.margin,
    labels_text: text_of(line.cells[origin..]),
  }
}

// Returns a sign for each cell. A label belongs to the column of its first character.
fn read_signs<T: Time>(line: Line) -> List<Sign> fails ParseError {
  claim succeeds == has_readable_labels<T>(line.cells)
  claim if succeeds { result == signs_of<T>(line.cells, 0) }

  var signs = List.filled(line.cells.size, Sign.blank), previous: T? = none
  for cell, char in line.cells {
    invariant identical(previous, latest_label<T>(line.cells, cell - 1))
    invariant every at in 0..cell {
      line.cells[at] == ' ' or latest_label<T>(line.cells, at) is not none
    }

    invariant signs.size == line.cells.size and every at, sign in signs {
      sign == if at < cell { sign_at<T>(line.cells, at) } else { :blank }
    }

    if char == '~' {
      if previous is none { fail line.error(cell, :stray_break) }
      signs[cell] = :skip
    } else if char != ' ' and (cell == 0 or ends_label(line.cells[cell - 1])) {
      at = read_label_at<T>(line.cells, cell, previous) catch problem {
        fail line.error(cell, problem)
      }

      signs[cell] = :label(ticks_of(at))
      previous = at
    }
  }

  if line.cells.last() == '~' { fail line.error(line.cells.size - 1, :stray_break) }
  signs
}

// The type may refuse the label before it's read, by itself or for the label one space before it.
fn read_label_at<T: Time>(cells: [Char], cell: Int, previous: T?) -> T fails ParseProblem {
  require 0 <= cell < cells.size
  spec written = label_text(cells[cell..])
  claim succeeds
    == (T.problem_with_label(written) is none
      and (if label_just_before(cells, cell) is some(first) {
        T.problem_with_pair(first, written) is none
      })
      and T.read_label(written, previous) is not none)
  claim if succeeds { identical(some(result), T.read_label(written, previous)) }

  label = label_text(cells[cell..])
  if T.problem_with_label(label) is some(problem) { fail problem }
  if label_just_before(cells, cell) is some(neighbor)
      and T.problem_with_pair(neighbor, label) is some(problem) {
    fail problem
  }

  T.read_label(label, previous) else fail :bad_label(label)
}

// The label that ends exactly one space before this cell.
fn label_just_before(cells: [Char], cell: Int) -> Text? {
  require 0 <= cell < cells.size
  claim (result is not none) == (cells.get(cell - 1) == ' ' and is_in_label(cells, cell - 2))

  if cell < 2 or cells[cell - 1] != ' ' or ends_label(cells[cell - 2]) { return none }
  start = cells[..cell - 1].find_last_where(ends_label).map(at => at + 1) else 0
  text_of(cells[start..cell - 1])
}

fn label_text(rest: [Char]) -> Text {
  claim spells(result, rest[..rest.find_where(char => char is ' ' | '~') else rest.size])

  text_of(rest[..rest.find_where(ends_label) else rest.size])
}

fn ends_label(char: Char) -> Bool { char is ' ' | '~' }

fn read_step<T: Time>(line: Line) -> Step fails ParseError {
  if T.read_step(line.margin) is some(ticks) and Step.of(ticks) is some(step) { return step }
  fail line.margin_error(:bad_step(line.margin))
}

// Takes the step from the first two labels that have no break between them.
fn infer_step(line: Line, signs: [Sign]) -> Step fails ParseError {
  claim if succeeds { scale.has_span(signs) }
  claim every step: Step {
    if scale.has_span(signs) and scale.spans_have_step(signs, step) { succeeds and result == step }
  }

  var previous: (Int, Int)? = none
  for cell, sign in signs {
    invariant if previous is some((left, earlier)) {
      0 <= left < cell
        and signs[left] == :label(earlier)
        and every at in left + 1..cell { signs[at] is :blank }
    } else {
      every left in 0..cell {
        signs[left] is not :label(_) or any at in left..cell { signs[at] is :skip }
      }
    }

    if sign is :skip { previous = none }
    :label(tick) = sign else continue
    if previous is some((left, earlier)) {
      elapsed = i128(tick) - earlier
      prove scale.span(signs, left, cell) == elapsed
      if elapsed <= 0 { fail line.error(cell, :not_later(none)) }
      if elapsed % (cell - left) != 0 { fail line.error(cell, :uneven_step) }
      return Step.of(elapsed / (cell - left)) else fail line.error(cell, :off_scale(none))
    }

    previous = (cell, tick)
  }

  fail line.margin_error(:missing_step)
}

fn Ruler.time_at(self, column: Int) -> T? {
  // The claims about labels are in ticks, and those about rows use this function, so this joins
  // them.
  claim if @scale.tick_at(column) is some(tick) and Int.min_value() <= tick <= Int.max_value() {
    identical(result, T.from_ticks(Int(tick)))
  } else {
    result is none
  }

  time_of<T>(try @scale.tick_at(column))
}
