// Narrows a picture that's too long to print to its first difference.
part of timeline

// Where a difference comes, in choosing the first.
type Rank = lane_name | no_start | starts_at(Int)

// A fault in a lane's name comes before any item, then an interval that has no start, and then the
// other items by the ticks of their starts.
fn Rank.is_before(self, other: Rank) -> Bool {
  match self {
    :lane_name => other is not :lane_name
    :no_start => other is :starts_at(_)
    :starts_at(ticks) => other is :starts_at(later) and ticks < later
  }
}

fn Subject.rank(self) -> Rank {
  match self {
    :lane_name => :lane_name
    :item(item) => item.rank()
  }
}

fn Item.rank(self) -> Rank {
  if @start.time() is some(at) { :starts_at(at.to_ticks()) } else { :no_start }
}

// A tie goes to the one that's listed first.
fn first_difference(notes: [Note]) -> Note {
  require not notes.is_empty()

  var first = 0
  for at, note in notes {
    if note.rank.is_before(notes[first].rank) { first = at }
  }

  notes[first]
}

// Draws just the first difference's lane. Its note goes on top, in case even this is cut short.
fn Diagram.excerpt<T: Time, V: Equal + Copy + Owned + Shown>(
  self,
  actual: [Lane<T, V>],
  inputs: [Str],
) -> Text {
  first = first_difference(@comparison(actual, inputs).notes)
  narrowed = Diagram { ..self, lanes: @lanes.filter(lane => lane.name == first.lane) }
  @ruler.line_up([
    :comment("The whole picture is too long to print here, but `compare` returns it."),
    :comment("This is the first difference, and then its lane:"),
    :comment(first.text),
  ]) + narrowed.compare(actual.filter(lane => lane.name == first.lane), inputs)
}
