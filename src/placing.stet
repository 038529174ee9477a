// Finds the columns and the letter of an item that's to be drawn, or says why it has none.
part of timeline

// An item as it's drawn, with columns for times and a letter for its value.
type Mark = Item<Int, Char>

data PlacedLane { name: Text, marks: List<Mark> }

// What lanes are to be drawn on. Until `fit` has written its ruler, it has just a legend and
// perhaps a grid.
type Canvas<T: Time, V: Equal + Copy + Owned> =
  | ruled(read Diagram<T, V>)
  | unruled(read Legend<V>, Grid?)

fn Diagram.canvas(self) -> Canvas<T, V> { :ruled(self) }

type Placing<T: Time> = placed(Mark) | refused(List<DrawProblem<T>>)

// Everything that can keep an item from being drawn is decided here. A refusal has all of its
// problems, so that both ends get named.
fn Canvas.place_item(self, item: Item<T, V>) -> Placing<T> {
  spec is_well_formed = item.kind is not :event or identical(item.start, item.end)
  claim if self is :ruled(diagram) and is_well_formed {
    match result {
      :placed(mark) => diagram.fits(item) and diagram.is_mark(mark, item)
      :refused(problems) => not diagram.fits(item)
        and diagram.legend.is_sound(item)
          == (every problem in problems { problem.time() is not none })
        and every at: T {
          names_time(problems, at) == (item.has_time(at) and not diagram.ruler.has_column(at))
        }
    }
  }

  var problems = List<DrawProblem<T>>()
  start = @place_bound(item.start, edit problems)
  end = if item.kind is :event { start } else { @place_bound(item.end, edit problems) }
  letter = @letter_of(item.value)
  if letter is none { problems.push(:no_letter) }
  if item.lacks_length() { problems.push(:no_length) }

  if problems.is_empty() and (start, end, letter) is (some(first), some(last), some(value)) {
    :placed(Item { kind: item.kind, start: first, end: last, value })
  } else {
    :refused(problems)
  }
}

fn Canvas.place_bound(self, bound: Bound<T>, edit problems: List<DrawProblem<T>>) -> Bound<Int>? {
  at = bound.time() else return :unbounded
  column = @column_of(at) catch problem {
    problems.push(problem)
    return none
  }

  if bound is :closed(_) { :closed(column) } else { :open(column) }
}

fn Canvas.letter_of(self, value: V) -> Char? {
  match self {
    :ruled(diagram) => diagram.legend.letter_of(value)
    :unruled(legend, _) => legend.letter_of(value)
  }
}

fn Canvas.column_of(self, at: T) -> Size fails DrawProblem<T> {
  match self {
    :ruled(diagram) => diagram.ruler.column_of(at)
    :unruled(_, grid) => {
      if grid is some(chosen) and chosen.problem_at(at) is some(problem) { fail problem }

      // `sift` keeps no marks without a ruler, so any column will do.
      0
    }
  }
}

fn Ruler.column_of(self, at: T) -> Size fails DrawProblem<T> {
  // A time is never moved to a column that's only near it, or refused when it has a column.
  claim if succeeds {
    @scale.tick_at(result) == at.to_ticks()
  } else {
    every column in 0..@scale.width() { @scale.tick_at(column) != at.to_ticks() }
  }

  claim if fails problem { identical(problem.time(), some(at)) }

  place = @scale.locate(ticks_of(at))
  match place {
    :on(column) => column
    :before_start | :after_end => fail :off_ruler(at)
    :between(left, right) | :in_break(left, right) => {
      // The ruler ends early if it outruns its type, as a TimeOfDay's does at midnight.
      (some(before), some(after)) = (time_of<T>(left), time_of<T>(right)) else fail :off_ruler(at)
      if place is :in_break(_, _) { fail :in_break(at, before, after) }
      fail :between_columns(at, before, after)
    }
  }
}

fn Ruler.has_column_for(self, at: T) -> Bool {
  claim result == @has_column(at)

  @scale.locate(at.to_ticks()) is :on(_)
}
