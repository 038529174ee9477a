// Reads the lanes below the ruler.
part of timeline

// One line of a lane.
type Row<T: Time, V: Equal + Copy + Owned> {
  line: read Line,
  ruler: read Ruler<T>,
  legend: read Legend<V>,
}

// A row with no name continues the lane above it.
fn read_lanes<T: Time, V: Equal + Copy + Owned>(
  lines: [Line],
  ruler: Ruler<T>,
  legend: Legend<V>,
) -> List<Lane<T, V>> fails ParseError {
  var lanes = List<Lane<T, V>>(), names = Set<Text>()
  for line in lines {
    if not line.margin.is_empty() {
      // If it were allowed, a row that was copied and not renamed would join the wrong lane.
      if names.has(line.margin) { fail line.margin_error(:repeated_name(line.margin)) }
      names.add(line.margin)
      lanes.push(Lane { name: line.margin })
    }

    edit lane = lanes.last() else fail line.margin_error(:missing_name)
    Row { line, ruler, legend }.read_marks(edit lane)
  }

  for edit lane in lanes { lane.sort() }
  lanes
}

fn Row.read_marks(self, edit lane: Lane<T, V>) fails ParseError {
  for cell, char in @line.cells {
    if @is_filler(cell) { continue }
    if not is_letter(char) { fail @misplaced(cell) }
    lane.events.push(Event { at: @time_at(cell), value: @value_of(char, cell) })
  }
}

// A `~` outside a break most likely means that the row has slipped sideways, so it's not filler.
fn Row.is_filler(self, cell: Int) -> Bool {
  match @line.cells[cell] {
    '-' | ' ' => true
    '~' => not @has_time(cell)
    else => false
  }
}

fn Row.has_time(self, cell: Int) -> Bool { @ruler.time_at(cell - @ruler.origin) is not none }

// Every mark of every lane gets its time here.
fn Row.time_at(self, cell: Int) -> T fails ParseError {
  @ruler.time_at(cell - @ruler.origin) else fail @line.error(cell, :no_time)
}

fn Row.value_of(self, letter: Char, cell: Int) -> V fails ParseError {
  @legend.values.get(letter) else fail @line.error(cell, :unknown_letter(letter))
}

fn Row.misplaced(self, cell: Int) -> ParseError { @line.error(cell, :misplaced(@line.cells[cell])) }
