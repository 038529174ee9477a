// Draws actual results beneath a diagram, and says how they differ from it.
part of timeline

import ./matching { surplus }

// How one lane's actual marks differ from those that were expected.
data Difference { missing: List<Mark>, unexpected: List<Mark> }

// There's a note for each item that differs or couldn't be drawn.
data Comparison { is_match: Bool, picture: Text, notes: List<Note> }

// A line below the picture.
data Note { lane: Text, text: Text, rank: Rank }

fn difference(expected: [Mark], actual: [Mark]) -> Difference {
  // Nothing is reported just when each mark is there as many times as it was expected.
  claim (result.missing.is_empty() and result.unexpected.is_empty())
    == is_permutation(expected, actual)

  if expected == actual { return Difference { missing: [], unexpected: [] } }
  Difference { missing: surplus(expected, actual), unexpected: surplus(actual, expected) }
}

fn Diagram.comparison<T: Time, V: Equal + Copy + Owned + Shown>(
  self,
  lanes: [Lane<T, V>],
  inputs: [Str],
) -> Comparison {
  claim result.is_match == (@can_draw(@lanes) and @can_draw(lanes) and @matches(lanes, inputs))

  expected = @canvas().sift(@lanes)
  actual = @canvas().sift(lanes)

  // The verdict always comes from the diagram's own ruler, which here lacks a column for a result.
  if actual.rejects.any(reject => reject.is_sound)
      and @refit(expected, actual, proof_only(lanes)) is some(refit)
      and @compare_refitted(refit, expected, actual, inputs) is some(refitted) {
    return Comparison { ..refitted, is_match: false }
  }

  proof if expected.rejects.is_empty() and actual.rejects.is_empty() {
    marks_decide(self, expected.placed, actual.placed, lanes, inputs)
  }

  // The diagram's own lanes only have rejects if a value isn't equal to itself, as with a NaN.
  @compare_placed(expected.placed, actual.placed, expected.rejects + actual.rejects, inputs)
}

// Both sides have been placed under this diagram's ruler, and `rejects` are listed below them.
fn Diagram.compare_placed<T: Time, V: Equal + Copy + Owned + Shown>(
  self,
  expected: [PlacedLane],
  actual: [PlacedLane],
  rejects: [Reject<T, V>],
  inputs: [Str],
) -> Comparison {
  proved require has_distinct_names(expected) and has_distinct_names(actual)
  claim result.is_match == (rejects.is_empty() and marks_agree(expected, actual, inputs))

  empty_cells = @ruler.empty_cells()
  var rows: List<PaintedRow> = [@ruler.paint(), :comment("expected")], notes = List<Note>()
  for lane in expected { rows.append(paint_lane(lane, empty_cells)) }
  rows.push(:comment("actual"))
  pairs = pair_up(expected, actual, inputs)
  for done, (wanted, lane) in pairs {
    invariant notes.is_empty()
      == every pair in pairs[..done] { is_permutation(pair.0, pair.1.marks) }

    found = difference(wanted, lane.marks)
    rows.append(paint_lane(lane, empty_cells))
    if paint_pointers(found, @ruler.scale.width()) is some(row) { rows.push(row) }
    for mark in found.missing { notes.push(@note(lane.name, "missing", mark)) }
    for mark in found.unexpected { notes.push(@note(lane.name, "unexpected", mark)) }
  }

  for reject in rejects {
    rank = reject.subject.rank()
    for problem in reject.problems {
      notes.push(Note { lane: reject.lane, text: "{reject.obstacle(problem)}", rank })
    }
  }

  for note in notes { rows.push(:comment(note.text)) }
  Comparison { is_match: notes.is_empty(), picture: @ruler.line_up(rows), notes }
}

// Gives each actual lane the marks that were expected of it, in the diagram's order. A lane that
// only one side has is empty on the other, except that an input may be left out of `actual`.
fn pair_up(
  expected: [PlacedLane],
  actual: [PlacedLane],
  inputs: [Str],
) -> List<(List<Mark>, PlacedLane)> {
  proved require has_distinct_names(expected) and has_distinct_names(actual)
  claim marks_agree(expected, actual, inputs)
    == every pair in result { is_permutation(pair.0, pair.1.marks) }

  var pairs = Map<Text, (List<Mark>, PlacedLane)>()
  given = Set.of(actual.map(lane => lane.name))
  prove every key: Text { given.has(key) == has_lane(actual, key) }
  for done, PlacedLane { name, marks } in expected {
    invariant every key: Text {
      pairs.has(key)
        == (has_lane(expected[..done], key) and (has_lane(actual, key) or not inputs.has(key)))
    }

    invariant every key: Text {
      if pairs.get(key) is some(pair) {
        pair.0 == marks_named(expected, key) and pair.1.marks.is_empty()
      }
    }

    prove marks_named(expected, name) == marks
    if given.has(name) or not inputs.has(name) {
      pairs[name] = (marks, PlacedLane { name, marks: [] })
    }
  }

  for done, lane in actual {
    invariant every key: Text {
      pairs.has(key)
        == (has_lane(actual[..done], key)
          or (has_lane(expected, key) and (has_lane(actual, key) or not inputs.has(key))))
    }

    invariant every key: Text {
      if pairs.get(key) is some(pair) {
        pair.0 == marks_named(expected, key)
          and pair.1.marks
            == if has_lane(actual[..done], key) { marks_named(actual, key) } else { [] }
      }
    }

    prove marks_named(actual, lane.name) == lane.marks
    pairs.get_or_insert(lane.name, ([], lane)).1 = lane
  }

  prove every key: Text {
    if pairs.get(key) is some(pair) {
      pair.0 == marks_named(expected, key) and pair.1.marks == marks_named(actual, key)
    }
  }

  pairs.values()
}

// Puts a ^ below each start or end that's on one side only. So an interval that ran late has them
// at its two endings, and none at its start.
fn paint_pointers(found: Difference, width: Size) -> PaintedRow? {
  missing = found.missing.flat_map(mark => ends_of(mark, width))
  unexpected = found.unexpected.flat_map(mark => ends_of(mark, width))
  ends = surplus(missing, unexpected) + surplus(unexpected, missing)
  if ends.is_empty() { return none }
  var cells = List.filled(width + 2, ' ')
  for end in ends { cells[end.column + 1] = '^' }
  some(:row("#", ' ', text_of(cells).trim_end()))
}

data End { column: Int, symbol: Char, kind: Kind, letter: Char }

fn ends_of(mark: Mark, width: Size) -> List<End> {
  start = End {
    column: first_column(mark),
    symbol: opener(mark.start),
    kind: mark.kind,
    letter: mark.value,
  }

  [start, End { ..start, column: last_column(mark, width), symbol: closer(mark.end) }]
}

// Says what's wrong with a mark, and describes it by its times and its value.
fn Diagram.note<T: Time, V: Equal + Copy + Owned + Shown>(
  self,
  lane: Str,
  fault: Str,
  mark: Mark,
) -> Note {
  value = @legend.values.get(mark.value) else panic("a mark's letter is from the legend")
  (start, end) = (@ruler.bound_at(mark.start), @ruler.bound_at(mark.end))
  item = Item { kind: mark.kind, start, end, value }
  Note { lane, text: "{lane}: {fault} {item.describe()}", rank: item.rank() }
}

fn Ruler.bound_at(self, bound: Bound<Int>) -> Bound<T> {
  column = bound.time() else return :unbounded
  at = @time_at(column) else panic("a mark's column has a time")
  if bound is :closed(_) { :closed(at) } else { :open(at) }
}
