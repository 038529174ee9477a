// Gives each column its time. A time here is a whole number of ticks, whatever the caller's type.
//
// Reading and drawing both go through one Scale, so they can't disagree about a column.

// The ticks from one column to the next.
pub type Step = Int where it > 0

// What the ruler says about one column. `skip` begins a break, which lasts until the next label.
pub type Sign = label(Int) | skip | blank

// A column of a break has no time. It repeats the tick before it, so that the list can be searched.
// Ticks are wider than an Int because a ruler may run on past the last time that a type can hold.
type Column { tick: i128, has_time: Bool }

pub type Scale { columns: List<Column> }
  claim is_rising(@columns)

// Where a tick falls. `between` and `in_break` hold the ticks of the columns on either side.
pub type Place = on(Size) | between(i128, i128) | in_break(i128, i128) | before_start | after_end

// A label that contradicts the columns to its left.
pub data Contradiction { column: Size, kind: ContradictionKind }

// `off_scale` holds the tick that the label should have. `not_later` is for one after a break, and
// holds the tick of the last column before it.
pub type ContradictionKind = off_scale(i128) | not_later(i128)

// Lays out a ruler that has one sign for each column.
pub fn Scale.new(signs: [Sign], step: Step) -> Scale fails Contradiction {
  require signs.size > 0 and signs[0] is :label(_)

  claim succeeds == agrees(signs, step)
  claim if succeeds { result.is_ruled(signs, step) }
  claim if succeeds {
    every column, sign in signs {
      if sign is :label(tick) { result.tick_at(column) == tick }
    }
  }

  var columns = List<Column>()
  spec var timed = 0
  for column, sign in signs {
    invariant columns.size == column and is_rising(columns)
    invariant every at in 0..column {
      ruled_tick(signs, step, at)
        == if columns[at].has_time { some(columns[at].tick) } else { none }
    }

    // A break repeats the tick of this column.
    invariant column == 0
      or (0 <= timed < column and ruled_tick(signs, step, timed) == columns[column - 1].tick)

    columns.push(match (sign, columns.last()) {
      (:label(tick), none) => Column { tick, has_time: true }
      (:label(tick), some(last)) => {
        if last.has_time and tick != last.tick + step {
          fail Contradiction { column, kind: :off_scale(last.tick + step) }
        }

        if tick <= last.tick { fail Contradiction { column, kind: :not_later(last.tick) } }

        Column { tick, has_time: true }
      }
      (:blank, some(last)) if last.has_time => Column { tick: last.tick + step, has_time: true }
      (_, some(last)) => Column { tick: last.tick, has_time: false }
      (_, none) => never
    })

    spec timed = if columns[column].has_time { column } else { timed }
  }

  Scale { columns }
}

pub fn Scale.width(self) -> Size { @columns.size }

// Returns none for a column that's in a break, or off either end of the ruler.
pub fn Scale.tick_at(self, column: Int) -> i128? {
  found = try @columns.get(column)
  if found.has_time { found.tick } else { none }
}

pub fn Scale.locate(self, tick: Int) -> Place {
  // A tick is given a column just when some column has exactly that tick.
  claim if result is :on(column) {
    @tick_at(column) == tick
  } else {
    every column in 0..@width() { @tick_at(column) != tick }
  }

  column = @columns.partition_point(each => each.tick < tick)
  right = @columns.get(column) else return :after_end
  if right.tick == tick { return :on(column) }
  left = @columns.get(column - 1) else return :before_start
  if left.has_time { :between(left.tick, right.tick) } else { :in_break(left.tick, right.tick) }
}

pub proof fn time_increases_to_the_right(scale: Scale, left: Int, right: Int) {
  require left < right

  claim if scale.tick_at(left) is some(earlier) and scale.tick_at(right) is some(later) {
    earlier < later
  }
}

spec fn is_rising(columns: [Column]) -> Bool {
  (every right in 0..columns.size {
    every left in 0..right {
      if columns[right].has_time {
        columns[left].tick < columns[right].tick
      } else {
        columns[left].tick <= columns[right].tick
      }
    }
  })
    and every at in 0..columns.size {
      columns[at].has_time or (at > 0 and columns[at].tick == columns[at - 1].tick)
    }
}

// What a ruler means: a column has its label's time, or else is one step after its neighbor.
spec fn ruled_tick(signs: [Sign], step: Int, column: Int) -> Int? {
  if not (0 <= column < signs.size) { return none }
  match signs[column] {
    :label(tick) => tick
    :skip => none
    :blank => (try ruled_tick(signs, step, column - 1)) + step
  }
}

// A label is one step after the column to its left. After a break, it only has to be later than
// every column before it.
spec fn is_consistent(signs: [Sign], step: Int, column: Int) -> Bool {
  some(:label(tick)) = signs.get(column) else return true
  if ruled_tick(signs, step, column - 1) is some(previous) { return tick == previous + step }
  every left in 0..column {
    if ruled_tick(signs, step, left) is some(earlier) { earlier < tick }
  }
}

pub spec fn agrees(signs: [Sign], step: Int) -> Bool {
  every column in 0..signs.size { is_consistent(signs, step, column) }
}

pub spec fn Scale.is_ruled(self, signs: [Sign], step: Int) -> Bool {
  @width() == signs.size
    and every column in 0..signs.size { @tick_at(column) == ruled_tick(signs, step, column) }
}

// The ticks from one label to another on its right, if there's no break between them.
pub spec fn span(signs: [Sign], left: Int, right: Int) -> Int? {
  if not (0 <= left < right < signs.size) { return none }
  (:label(earlier), :label(later)) = (signs[left], signs[right]) else return none
  if any at in left..right { signs[at] is :skip } { none } else { later - earlier }
}

pub spec fn has_span(signs: [Sign]) -> Bool {
  any right in 0..signs.size {
    any left in 0..right { span(signs, left, right) is not none }
  }
}

pub spec fn spans_have_step(signs: [Sign], step: Int) -> Bool {
  every right in 0..signs.size {
    every left in 0..right {
      if span(signs, left, right) is some(ticks) { ticks == step * (right - left) }
    }
  }
}

// So any two labels that have no break between them show the step.
pub proof fn spans_agree(signs: [Sign], origin: Int, step: Int) {
  require 0 <= origin <= signs.size, every at in 0..origin { signs[at] is :blank }
  require agrees(signs[origin..], step)

  claim spans_have_step(signs, step) by {
    prove every right in 0..signs.size {
      every left in 0..right {
        if span(signs, left, right) is some(ticks) { ticks == step * (right - left) }
      }
    } by {
      if left >= origin {
        counts_on(signs[origin..], step, left - origin, right - origin)
      }
    }
  }
}

proof fn counts_on(signs: [Sign], step: Int, left: Int, right: Int) {
  require agrees(signs, step), 0 <= left <= right < signs.size
  decreases right

  claim if signs[left] is :label(tick) and every at in left..=right { signs[at] is not :skip } {
    ruled_tick(signs, step, right) == tick + step * (right - left)
  }

  if left < right { counts_on(signs, step, left, right - 1) }
}
