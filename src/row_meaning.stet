// What the characters of a row mean, in the words that the claims on `parse` use.
part of timeline

// A cell's time depends only on where it is on the screen, and not on its row or its lane.
spec fn Row.time_above(self, cell: Int) -> T? {
  first_label = @ruler.separator_column() + 1 + @ruler.origin
  column = @line.separator_column + 1 + cell - first_label
  if 0 <= column < @ruler.scale.width() { @ruler.time_at(column) } else { none }
}

spec fn Row.event_at(self, cell: Int) -> Event<T, V>? {
  if @line.separator == '=' or @opener_before(cell) is not none { return none }
  Event { at: try @time_above(cell), value: try @value_in(cell) }
}

spec fn Row.interval_ending_at(self, cell: Int) -> Interval<T, V>? {
  if @line.separator == '=' { return none }
  first = try @opener_before(cell)
  letter = try (@letter_before(cell) else @letter)
  Interval {
    start: try @start_at(first),
    end: try @end_at(cell),
    value: try @legend.values.get(letter),
  }
}

spec fn Row.start_at(self, cell: Int) -> Bound<T>? {
  match try @line.cells.get(cell) {
    '[' | '|' => :closed(try @time_above(cell))
    '(' => :open(try @time_above(cell))
    '<' if every left in 0..cell { @line.cells[left] == ' ' } => :unbounded
    else => none
  }
}

spec fn Row.end_at(self, cell: Int) -> Bound<T>? {
  match try @line.cells.get(cell) {
    ']' => :closed(try @time_above(cell))
    ')' | '|' => :open(try @time_above(cell))
    '>' if cell == @line.cells.size - 1 => :unbounded
    else => none
  }
}

// The nearest bracket on the left, if it begins an interval.
spec fn Row.opener_before(self, cell: Int) -> Int? {
  decreases cell

  match try @line.cells.get(cell - 1) {
    '[' | '(' | '<' | '|' => cell - 1
    ']' | ')' | '>' => none
    else => @opener_before(cell - 1)
  }
}

// The letter since the nearest bracket on the left, if there's one.
spec fn Row.letter_before(self, cell: Int) -> Char? {
  decreases cell

  char = try @line.cells.get(cell - 1)
  if char is '[' | '(' | '<' | '|' | ']' | ')' | '>' { return none }
  if @legend.values.has(char) { char } else { @letter_before(cell - 1) }
}

spec fn Row.hold_ending_at(self, cell: Int) -> Hold<T, V>? {
  if @line.separator != '=' or @carries_on(cell) { return none }
  first = try @held_since(cell)
  until: T? = if @line.cells.get(cell) == '>' { none } else { some(try @time_above(cell)) }
  Hold { from: try @time_above(first), until, value: try @value_in(first) }
}

// The cell of the letter that's being held as this cell is reached.
spec fn Row.held_since(self, cell: Int) -> Int? {
  decreases cell

  if @value_in(cell - 1) is not none { return cell - 1 }
  if @carries_on(cell - 1) { @held_since(cell - 1) } else { none }
}

spec fn Row.carries_on(self, cell: Int) -> Bool {
  char = @line.cells.get(cell) else return false
  char == '=' or (char is ' ' | '~' and @time_above(cell) is none)
}

spec fn Row.value_in(self, cell: Int) -> V? { @legend.values.get(try @line.cells.get(cell)) }

// Nothing in the row is ignored. Each character is filler or part of an item, and each item ends.
spec fn Row.is_whole(self) -> Bool {
  opaque
  size = @line.cells.size
  if @line.separator == '=' {
    @letter is none and @held_since(size) is none and every cell in 0..size { @is_in_holds(cell) }
  } else {
    @opener_before(size) is none and every cell in 0..size { @is_in_marks(cell) }
  }
}

spec fn Row.is_in_marks(self, cell: Int) -> Bool {
  char = @line.cells.get(cell) else return false
  match char {
    '-' | ' ' => true
    '~' => @time_above(cell) is none
    '[' | '(' | '<' => @opener_before(cell) is none and @start_at(cell) is not none
    ']' | ')' | '|' | '>' => @interval_ending_at(cell) is not none
    _ if @opener_before(cell) is none => @event_at(cell) is not none
    else => @value_in(cell) is not none and @letter_before(cell) is none
  }
}

spec fn Row.is_in_holds(self, cell: Int) -> Bool {
  char = @line.cells.get(cell) else return false
  match char {
    '=' => @held_since(cell) is not none
    '~' => @time_above(cell) is none
    '-' | ' ' => @carries_on(cell) or @held_since(cell) is none or @hold_ending_at(cell) is not none
    '>' => cell == @line.cells.size - 1 and @hold_ending_at(cell) is not none
    else => @value_in(cell) is not none and @time_above(cell) is not none
  }
}

// The lane has gained just the items that end in the row's first `count` cells.
spec fn Row.has_added(self, lane: Lane<T, V>, before: Lane<T, V>, count: Int) -> Bool {
  cells = range_list(0, count)
  lane.name == before.name
    and identical(lane.events, before.events + cells.filter_map(cell => @event_at(cell)))
    and identical(
      lane.intervals,
      before.intervals + cells.filter_map(cell => @interval_ending_at(cell)),
    )
    and identical(lane.holds, before.holds + cells.filter_map(cell => @hold_ending_at(cell)))
}

// There's a lane for each line that has a name, with just the items that its rows show.
spec fn are_read_from<T: Time, V: Equal + Copy + Owned>(
  lanes: [Lane<T, V>],
  lines: [Line],
  ruler: Ruler<T>,
  legend: Legend<V>,
) -> Bool {
  lanes.map(lane => lane.name) == lines.filter_map(line => line.name())
    and (every at, line in lines {
      lane_above(lines[..at + 1]) is not none and row_of(line, ruler, legend).is_whole()
    })
    and every lane in lanes {
      rows = rows_of(lines, lane.name)
      is_permutation(lane.events, events_in(rows, ruler, legend))
        and is_permutation(lane.intervals, intervals_in(rows, ruler, legend))
        and is_permutation(lane.holds, holds_in(rows, ruler, legend))
    }
}

spec fn events_in<T: Time, V: Equal + Copy + Owned>(
  lines: [Line],
  ruler: Ruler<T>,
  legend: Legend<V>,
) -> [Event<T, V>] {
  lines.flat_map(
    line => range_list(0, line.cells.size)
      .filter_map(cell => row_of(line, ruler, legend).event_at(cell))
  )
}

spec fn intervals_in<T: Time, V: Equal + Copy + Owned>(
  lines: [Line],
  ruler: Ruler<T>,
  legend: Legend<V>,
) -> [Interval<T, V>] {
  lines.flat_map(
    line => range_list(0, line.cells.size)
      .filter_map(cell => row_of(line, ruler, legend).interval_ending_at(cell))
  )
}

spec fn holds_in<T: Time, V: Equal + Copy + Owned>(
  lines: [Line],
  ruler: Ruler<T>,
  legend: Legend<V>,
) -> [Hold<T, V>] {
  lines.flat_map(
    line => range_list(0, line.cells.size)
      .filter_map(cell => row_of(line, ruler, legend).hold_ending_at(cell))
  )
}

spec fn row_of<T: Time, V: Equal + Copy + Owned>(
  line: Line,
  ruler: Ruler<T>,
  legend: Legend<V>,
) -> Row<T, V> {
  Row { line, ruler, legend, letter: line.letter() }
}

spec fn rows_of(lines: [Line], name: Text) -> [Line] {
  last = lines.last() else return []
  rows_of(lines[..lines.size - 1], name) + if lane_above(lines) == name { [last] } else { [] }
}

// The last of these lines is in the lane that was named last.
spec fn lane_above(lines: [Line]) -> Text? {
  (try lines.last()).name() else lane_above(lines[..lines.size - 1])
}
