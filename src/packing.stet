// Shares out a lane's marks among rows, so that no mark hides another.
part of timeline

// `letter` goes in the margin, and names the intervals that are too short to hold their own.
type PackedRow { separator: Char, letter: Char? = none, marks: List<Mark> = [] }

// An arrow is drawn just off the ruler, which has `width` columns.
fn first_column(mark: Mark) -> Int { mark.start.time() else -1 }
fn last_column(mark: Mark, width: Size) -> Int { mark.end.time() else width }

fn needs_row_letter(mark: Mark, width: Size) -> Bool {
  mark.kind is :interval and last_column(mark, width) - first_column(mark) < 2
}

fn pack_lane(marks: [Mark], width: Size) -> List<PackedRow> {
  var packer = Packer { width }
  for mark in in_packing_order(marks) { packer.add(mark) }
  packer.into_rows()
}

// From left to right. An interval comes before an event in the same column.
fn in_packing_order(marks: [Mark]) -> List<Mark> {
  marks.sorted_by(mark => (first_column(mark), Int(mark.kind)))
}

// Takes one lane's marks in packing order. Held values have rows of their own, below the others.
type Packer {
  width: Size,
  bar_rows: List<PackedRow> = [],
  hold_rows: List<PackedRow> = [],
  // The latest mark, and which of its kind's rows it went in.
  latest: (Mark, Int)? = none,
}

// Puts the mark in the top row that has room for it.
fn Packer.add(edit self, mark: Mark) {
  // Items that start together are read from the top down, so this keeps them in order.
  top = if @latest is some((previous, index)) and is_tie(previous, mark) { index + 1 } else { 0 }
  is_held = mark.kind is :hold
  edit rows = if is_held { @hold_rows } else { @bar_rows }
  index = top + (rows[top..].find_where(row => row.has_room(mark, @width)) else rows.size - top)
  if index == rows.size {
    rows.push(PackedRow { separator: if is_held { '=' } else { '|' } })
  }

  edit row = rows[index]
  if needs_row_letter(mark, @width) { row.letter = mark.value }
  row.marks.push(mark)
  @latest = (mark, index)
}

// A lane has one row even if it's empty.
fn Packer.row_count(self) -> Int { max(@bar_rows.size + @hold_rows.size, 1) }

fn Packer.into_rows(take self) -> List<PackedRow> {
  if @latest is none { [PackedRow { separator: '|' }] } else { @bar_rows + @hold_rows }
}

fn is_tie(a: Mark, b: Mark) -> Bool { a.kind == b.kind and first_column(a) == first_column(b) }

fn PackedRow.has_room(self, mark: Mark, width: Size) -> Bool {
  if needs_row_letter(mark, width) and @letter is some(letter) and letter != mark.value {
    return false
  }

  previous = @marks.last() else return true
  last_column(previous, width) < first_column(mark) or follows_on(previous, mark)
}

// Whether a mark starts in the column that the one before it stops short of. They can share it.
fn follows_on(previous: Mark, mark: Mark) -> Bool {
  previous.kind == mark.kind
    and previous.end is :open(end)
    and mark.start is :closed(start)
    and end == start
}
