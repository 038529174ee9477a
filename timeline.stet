// Reads timelines that are drawn as lanes of text under a ruler, and draws results the same way.
//
//     5     | 0   20 ~ 100
//     bell  | a-b----~~--c-
//     room  | -[a-|b-~~-]--
//     light = -a=b--c~~====>
//
// README.md has the whole notation.

pub module

part src/data, src/items, src/times, src/legend, src/margins
part src/parse_errors, src/lines, src/ruler, src/rows
part src/draw_errors, src/sifting, src/placing, src/packing, src/painting
part src/comparing, src/excerpts
part src/fit_errors, src/grid, src/fitting, src/refitting
part src/ruler_meaning, src/row_meaning, src/drawable, src/sameness, src/refit_meaning
part proofs/marks, proofs/rows, proofs/text

// A drawing that has been read.
pub type Diagram<T: Time, V: Equal + Copy + Owned> {
  ruler: Ruler<T>,
  legend: Legend<V>,
  pub readonly lanes: List<Lane<T, V>>,
}

// Reads a diagram whose ruler is labeled in T, and whose letters stand for values of V.
pub fn parse<T: Time, V: Equal + Copy + Owned>(text: Str, legend: Legend<V>) -> Diagram<T, V>
    fails ParseError {
  // Each column has the time that the first line gives it, and no label contradicts that.
  claim if succeeds {
    read_lines(text).first() is some(top)
      and result.ruler.is_read_from(top)
      and result.ruler.keeps_labels(top)
  }

  // The lanes have just what their rows show. Each mark has the time of the ruler's column that's
  // above it on the screen, whichever lane it's in.
  claim if succeeds {
    are_read_from(result.lanes, read_lines(text)[1..], result.ruler, legend)
  }

  // A ruler by itself is accepted just when its labels can be read, and agree with one step.
  claim if read_lines(text) returns found and found is [top] { succeeds == is_ruler<T>(top, 0) }

  lines = read_lines(text)
  top = lines.first() else fail ParseError { line: 1, column: 1, problem: :no_ruler }
  var cell_count = 0
  for done, line in lines {
    // This is why a cell is in the same place on the screen in every row.
    invariant every above in lines[..done] { above.separator_column == top.separator_column }
    invariant lines.size > 1 or cell_count <= top.cells.size

    if line.separator_column != top.separator_column { fail line.error(-1, :misaligned) }

    // A `>` points off the ruler, so it doesn't make the ruler longer.
    cell_count = max(cell_count, line.cells.size - if line.cells.last() == '>' { 1 } else { 0 })
  }

  ruler = read_ruler<T>(top, cell_count)
  lanes = read_lanes(lines[1..], ruler, legend)
  Diagram { ruler, legend, lanes }
}

// Returns the lane that has exactly this name.
pub fn Diagram.lane(self, name: Str) -> read Lane<T, V> fails NoSuchLane {
  claim if succeeds {
    result.name == name and any lane in @lanes { identical(lane, result) }
  }

  claim if fails error {
    error.name == name and every lane in @lanes { lane.name != name }
  }

  @lanes.first_where(lane => lane.name == name) else fail NoSuchLane { name }
}

pub data NoSuchLane { name: Text }

NoSuchLane is Shown {
  fn text(self) -> Text { "the diagram has no lane named `{@name}`" }
}

// Returns the time of a column, counted from 0 at the first label. A column has none if it's in a
// break or off the ruler.
pub fn Diagram.time_at(self, column: Int) -> T? {
  claim identical(result, @ruler.time_at(column))

  @ruler.time_at(column)
}

// Draws lanes under this diagram's ruler, with its legend. Nothing is rounded or left out: if any
// item can't be drawn exactly, the failure lists every one.
pub fn Diagram.draw<T: Time, V: Equal + Copy + Owned + Shown>(self, lanes: [Lane<T, V>]) -> Text
    fails DrawError<T> {
  claim succeeds == @can_draw(lanes)
  claim if succeeds { @legend.reads_back(result, lanes) }

  // The failure names every time in the data that has no column, and no other.
  claim if fails error {
    every at: T {
      error.times().has(at)
        == (not @ruler.has_column(at) and any lane in lanes { lane.has_time(at) })
    }
  }

  sifted = @canvas().sift(lanes)
  if not sifted.rejects.is_empty() { fail DrawError { obstacles: sifted.obstacles() } }
  empty_cells = @ruler.empty_cells()
  text =
    @ruler.line_up([@ruler.paint()] + sifted.placed.flat_map(lane => paint_lane(lane, empty_cells)))
  if not @legend.reads_back(text, lanes) {
    panic("a drawing has to read back as the data that it shows")
  }

  text
}

// Whether the text reads as these lanes, once their items are in order of time.
fn Legend.reads_back<V: Equal + Copy + Owned, T: Time>(
  self,
  text: Str,
  lanes: [Lane<T, V>],
) -> Bool {
  drawn = parse<T, V>(text, self) catch _ { return false }
  var expected = copy lanes
  for edit lane in expected { lane.sort() }
  drawn.lanes == expected
}

// Draws lanes under a ruler that's fitted to their times. If they can't be drawn exactly, the
// failure lists every obstacle.
//
// `step` is written as it would be in the ruler's margin. If it's left out, a round one is chosen.
pub fn fit<T: Time, V: Equal + Copy + Owned + Shown>(
  lanes: [Lane<T, V>],
  legend: Legend<V>,
  step: Str = "",
) -> Text fails FitError<T> {
  claim if succeeds { legend.reads_back(result, lanes) }

  items = lanes.flat_map(lane => lane.items())
  is_blank = is_margin_text(step) and trim_margin(step).is_empty()
  grid = (if is_blank { choose_grid(items) } else { given_grid(items, step) }) catch problem {
    fail FitError { problem, obstacles: obstacles_to_fit(lanes, legend, none) }
  }

  obstacles = obstacles_to_fit(lanes, legend, grid)
  ruler = grid.ruler_for(items) catch problem { fail FitError { problem, obstacles } }
  if not obstacles.is_empty() { fail FitError { problem: none, obstacles } }
  Diagram { ruler, legend, lanes: [] }.draw(lanes) catch error {
    panic("data has to be drawable under the ruler that was fitted to it, but {error}")
  }
}

// Draws `actual` beneath this diagram's lanes, points at the columns where they differ, and lists
// each item that's missing, unexpected or can't be drawn. If a result only lacks a column, the
// whole picture is drawn under a ruler that's fitted to both sides, unless it would then have more
// than 10,000,000 cells.
//
// The order of lanes and of items doesn't matter, and a lane that only one side has counts as empty
// on the other. `inputs` names the diagram's lanes that `actual` may leave out.
pub fn Diagram.compare<T: Time, V: Equal + Copy + Owned + Shown>(
  self,
  actual: [Lane<T, V>],
  inputs: [Str] = [],
) -> Text {
  @comparison(actual, inputs).picture
}

// Fails with the picture from `compare` unless `actual` is just what the diagram shows.
pub fn Diagram.check<T: Time, V: Equal + Copy + Owned + Shown>(
  self,
  actual: [Lane<T, V>],
  inputs: [Str] = [],
) fails Mismatch {
  // A result that can't be drawn can't be what the diagram shows.
  claim succeeds == (@can_draw(@lanes) and @can_draw(actual) and @matches(actual, inputs))

  // It never passes with a result that wasn't drawn, or without one that was.
  claim if succeeds {
    (every lane in actual { lane.is_among(@lanes) })
      and every lane in @lanes { inputs.has(lane.name) or lane.is_among(actual) }
  }

  comparison = @comparison(actual, inputs)
  if not comparison.is_match { fail Mismatch { picture: comparison.picture } }

  prove every at in 0..actual.size { actual[at].is_among(@lanes) } by {
    none_is_lost(self, actual, at, @lanes)
  }

  prove every at in 0..@lanes.size {
    inputs.has(@lanes[at].name) or @lanes[at].is_among(actual)
  } by {
    none_is_lost(self, @lanes, at, actual)
  }
}

// Panics with the picture from `compare` unless `actual` is just what the diagram shows. Use this
// in a test, since the test runner prints a panic line by line, and a failure as one escaped
// string. If the picture is too long for the runner, this shows just the lane that goes wrong
// first.
pub fn Diagram.assert_matches<T: Time, V: Equal + Copy + Owned + Shown>(
  self,
  actual: [Lane<T, V>],
  inputs: [Str] = [],
) {
  claim @can_draw(actual) and @matches(actual, inputs)

  @check(actual, inputs) catch whole {
    is_cut_short = "{whole}".size > max_printed_bytes
    mismatch = if is_cut_short { Mismatch { picture: @excerpt(actual, inputs) } } else { whole }
    panic("{mismatch}")
  }
}

// The test runner prints this much of a value in a panic's message.
const max_printed_bytes = 2000

pub data Mismatch { picture: Text }

Mismatch is Shown {
  fn text(self) -> Text { "the results differ from the diagram\n{@picture}" }
}
