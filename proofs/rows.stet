// Why reading one row at a time gives each lane just the items of its rows.
part of timeline

// The lane has these rows' items, in the order that they were read.
spec fn has_rows<T: Time, V: Equal + Copy + Owned>(
  lane: Lane<T, V>,
  rows: [Line],
  ruler: Ruler<T>,
  legend: Legend<V>,
) -> Bool {
  opaque
  identical(lane.events, events_in(rows, ruler, legend))
    and identical(lane.intervals, intervals_in(rows, ruler, legend))
    and identical(lane.holds, holds_in(rows, ruler, legend))
}

proof fn one_more_row<T: Time, V: Equal + Copy + Owned>(
  before: Lane<T, V>,
  lane: Lane<T, V>,
  rows: [Line],
  line: Line,
  ruler: Ruler<T>,
  legend: Legend<V>,
) {
  require has_rows(before, rows, ruler, legend)
  require row_of(line, ruler, legend).has_added(lane, before, line.cells.size)
  claim has_rows(lane, rows + [line], ruler, legend)

  // The new row's events go after the others. The prover finds the same for the other two lists.
  prove identical(
    events_in(rows + [line], ruler, legend),
    events_in(rows, ruler, legend) + events_in([line], ruler, legend),
  )
}
