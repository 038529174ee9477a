// Shares out a lane's marks among rows, so that no mark hides another.
part of timeline

// `letter` goes in the margin, and names the intervals that are too short to hold their own.
type PackedRow { separator: Char, letter: Char? = none, marks: List<Mark> = [] }

// An arrow is drawn just off the ruler, which has `width` columns.
fn first_column(mark: Mark) -> Int { mark.start.time() else -1 }
fn last_column(mark: Mark, width: Size) -> Int { mark.end.time() else width }

fn needs_row_letter(mark: Mark, width: Size) -> Bool {
  mark.kind is :interval and last_column(mark, width) - first_column(mark) < 2
}

// A lane has at least one row, even if it's empty. Returns none if it needs more than `max_rows`.
fn pack_lane(marks: [Mark], width: Size, max_rows: Int = Int.max_value()) -> List<PackedRow>? {
  var rows = (try pack_rows(marks.filter(mark => mark.kind is not :hold), '|', width, max_rows))
    + (try pack_rows(marks.filter(mark => mark.kind is :hold), '=', width, max_rows))
  if rows.is_empty() { rows.push(PackedRow { separator: '|' }) }
  if rows.size <= max_rows { rows } else { none }
}

// Goes from left to right, and puts each mark in the top row that has room for it. A mark may have
// to look at every row, so this gives up as soon as there are more than `max_rows`.
fn pack_rows(
  take marks: List<Mark>,
  separator: Char,
  width: Size,
  max_rows: Int,
) -> List<PackedRow>? {
  marks.sort_by(mark => (first_column(mark), Int(mark.kind)))
  var rows = List<PackedRow>(), last_row = 0
  for index, mark in marks {
    // Items that start together are read from the top down, so this keeps them in order.
    is_tie = index > 0
      and marks[index - 1].kind == mark.kind
      and first_column(marks[index - 1]) == first_column(mark)
    top = if is_tie { last_row + 1 } else { 0 }
    last_row = top + (rows[top..].find_where(row => row.has_room(mark, width)) else rows.size - top)
    if last_row == rows.size { rows.push(PackedRow { separator }) }
    if rows.size > max_rows { return none }
    edit row = rows[last_row]
    if needs_row_letter(mark, width) { row.letter = mark.value }
    row.marks.push(mark)
  }

  rows
}

fn PackedRow.has_room(self, mark: Mark, width: Size) -> Bool {
  if needs_row_letter(mark, width) and @letter is some(letter) and letter != mark.value {
    return false
  }

  previous = @marks.last() else return true
  last_column(previous, width) < first_column(mark) or follows_on(previous, mark)
}

// Whether a mark starts in the column that the one before it stops short of. They can share it.
fn follows_on(previous: Mark, mark: Mark) -> Bool {
  previous.kind == mark.kind
    and previous.end is :open(end)
    and mark.start is :closed(start)
    and end == start
}
