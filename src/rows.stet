// Reads the lanes below the ruler.
part of timeline

// One line of a lane.
type Row<T: Time, V: Equal + Copy + Owned> {
  line: read Line,
  ruler: read Ruler<T>,
  legend: read Legend<V>,
  // The letter in the margin, which names each interval that has none of its own.
  letter: Char?,
}

// A row with no name continues the lane above it.
fn read_lanes<T: Time, V: Equal + Copy + Owned>(
  lines: [Line],
  ruler: Ruler<T>,
  legend: Legend<V>,
) -> List<Lane<T, V>> fails ParseError {
  proved require every line in lines { line.separator_column == ruler.separator_column() }
  claim if succeeds { are_read_from(result, lines, ruler, legend) } else { not lines.is_empty() }

  var lanes = List<Lane<T, V>>(), names = Set<Text>()
  for done, line in lines {
    invariant lanes.map(each => each.name) == lines[..done].filter_map(each => each.name())
    invariant every at in 0..done {
      lane_above(lines[..at + 1]) is not none and row_of(lines[at], ruler, legend).is_whole()
    }

    invariant lane_above(lines[..done]) == lanes.last()?.name
    invariant every each in lanes { names.has(each.name) }
    invariant every at in 0..lanes.size - 1 { lanes[at].name != lanes[lanes.size - 1].name }
    invariant every other: Text { names.has(other) or rows_of(lines[..done], other).is_empty() }
    invariant every each in lanes {
      has_rows(each, rows_of(lines[..done], each.name), ruler, legend)
    }

    letter = line.letter()
    if line.name() is some(name) {
      // The margin has two letters, and the name couldn't be drawn again with just the first.
      if not is_lane_name(name) { fail line.margin_error(:misplaced('[')) }

      // If it were allowed, a row that was copied and not renamed would join the wrong lane.
      if names.has(name) { fail line.margin_error(:repeated_name(name)) }
      names.add(name)
      lanes.push(Lane { name })
    }

    if letter is some(char) and not legend.values.has(char) {
      fail line.margin_error(:unknown_letter(char))
    }

    edit lane = lanes.last() else fail line.margin_error(:missing_name)
    row = Row { line, ruler, legend, letter }
    spec before = lane
    prove has_rows(before, rows_of(lines[..done], lane.name), ruler, legend)
    if line.separator == '=' { row.read_holds(edit lane) } else { row.read_marks(edit lane) }
    proof one_more_row(before, lane, rows_of(lines[..done], lane.name), line, ruler, legend)
    prove lane_above(lines[..done + 1]) == lane.name
    spec current = lane.name
    prove every other: Text {
      rows_of(lines[..done + 1], other)
        == rows_of(lines[..done], other) + if other == current { [line] } else { [] }
    }
  }

  spec unsorted = lanes
  for done, edit lane in lanes {
    invariant lanes.size == unsorted.size and every at in 0..lanes.size {
      if at < done { lanes[at].reorders(unsorted[at]) } else { identical(lanes[at], unsorted[at]) }
    }

    lane.sort()
  }

  lanes
}

fn Line.name(self) -> Text? {
  name = split_margin(@margin).0
  if name.is_empty() { none } else { name }
}

fn Line.letter(self) -> Char? { split_margin(@margin).1 }

// An interval whose end hasn't been reached yet.
type Begun<T: Time> { cell: Int, start: Bound<T>, letter: Char? = none }

// Reads a row that begins with `|`, which has events and intervals.
fn Row.read_marks(self, edit lane: Lane<T, V>) fails ParseError {
  proved require @line.separator != '=' and @line.separator_column == @ruler.separator_column()
  claim succeeds == @is_whole()
  claim if succeeds { @has_added(lane, old lane, @line.cells.size) }

  var begun: Begun<T>? = none
  for cell, char in @line.cells {
    invariant @has_added(lane, old lane, cell)
    invariant every left in 0..cell { @is_in_marks(left) }
    invariant begun?.cell == @opener_before(cell)
    invariant if begun is some(open) {
      identical(@start_at(open.cell), some(open.start)) and open.letter == @letter_before(cell)
    }

    if @is_filler(cell) { continue }
    if is_letter(char) {
      value = @value_of(char, cell)
      if edit begun is some(interval) {
        if interval.letter is not none { fail @line.error(cell, :second_letter) }
        interval.letter = char
      } else {
        lane.events.push(Event { at: @time_at(cell), value })
      }
    } else if begun is some(interval) {
      end = @read_end(cell)
      letter = interval.letter else @letter else fail @line.error(interval.cell, :missing_letter)
      lane.intervals.push(Interval { start: interval.start, end, value: @value_of(letter, cell) })

      // A `|` is a `)` and a `[` in one column.
      begun = if char == '|' { Begun { cell, start: :closed(@time_at(cell)) } } else { none }
    } else {
      begun = Begun { cell, start: @read_start(cell) }
    }
  }

  if begun is some(interval) { fail @line.error(interval.cell, :unfinished_interval) }
}

fn Row.read_start(self, cell: Int) -> Bound<T> fails ParseError {
  match @line.cells[cell] {
    '[' => :closed(@time_at(cell))
    '(' => :open(@time_at(cell))
    '<' if @line.cells[..cell].all(char => char == ' ') => :unbounded
    else => fail @misplaced(cell)
  }
}

fn Row.read_end(self, cell: Int) -> Bound<T> fails ParseError {
  match @line.cells[cell] {
    ']' => :closed(@time_at(cell))
    ')' | '|' => :open(@time_at(cell))
    '>' if cell == @line.cells.size - 1 => :unbounded
    else => fail @misplaced(cell)
  }
}

// Reads a row that begins with `=`, where each letter is held until the next letter or dash.
fn Row.read_holds(self, edit lane: Lane<T, V>) fails ParseError {
  proved require @line.separator == '=' and @line.separator_column == @ruler.separator_column()
  claim succeeds == @is_whole()
  claim if succeeds { @has_added(lane, old lane, @line.cells.size) }

  if @letter is not none { fail @line.margin_error(:misplaced('[')) }
  var held: Hold<T, V>? = none
  for cell, char in @line.cells {
    invariant @has_added(lane, old lane, cell)
    invariant every left in 0..cell { @is_in_holds(left) }
    invariant (held is none) == (@held_since(cell) is none)
    invariant if held is some(open) and @held_since(cell) is some(first) {
      identical(@time_above(first), some(open.from))
        and identical(@value_in(first), some(open.value))
        and open.until is none
    }

    match char {
      '=' if held is not none => {}
      ' ' | '~' if not @has_time(cell) => {}
      '>' if cell == @line.cells.size - 1 => lane.holds.push(held.take() else fail @misplaced(cell))
      else => {
        if not @is_filler(cell) and not is_letter(char) { fail @misplaced(cell) }
        if held.take() is some(hold) { lane.holds.push(Hold { ..hold, until: @time_at(cell) }) }
        if is_letter(char) {
          held = Hold { from: @time_at(cell), until: none, value: @value_of(char, cell) }
        }
      }
    }
  }

  // A row that just stops could mean that its value ends there, or that it goes on.
  if held is not none { fail @line.error(@line.cells.size, :unfinished_hold) }
}

// A `~` outside a break most likely means that the row has slipped sideways, so it's not filler.
fn Row.is_filler(self, cell: Int) -> Bool {
  match @line.cells[cell] {
    '-' | ' ' => true
    '~' => not @has_time(cell)
    else => false
  }
}

fn Row.has_time(self, cell: Int) -> Bool { @ruler.time_at(cell - @ruler.origin) is not none }

// Every mark of every lane gets its time here.
fn Row.time_at(self, cell: Int) -> T fails ParseError {
  @ruler.time_at(cell - @ruler.origin) else fail @line.error(cell, :no_time)
}

fn Row.value_of(self, letter: Char, cell: Int) -> V fails ParseError {
  @legend.values.get(letter) else fail @line.error(cell, :unknown_letter(letter))
}

fn Row.misplaced(self, cell: Int) -> ParseError { @line.error(cell, :misplaced(@line.cells[cell])) }
