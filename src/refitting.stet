// Draws a comparison under a fitted ruler, when the diagram's own has no column for a result.
part of timeline

// Each result can add both a row and some columns, so a picture can grow with their square.
const max_refitted_cells = 10_000_000

// `first` is the earliest time that called for this ruler.
data Refit<T: Time> { ruler: Ruler<T>, first: T }

// Returns none if the picture would be too large.
fn Diagram.compare_refitted<T: Time, V: Equal + Copy + Owned + Shown>(
  self,
  refit: Refit<T>,
  expected: Sifted<T, V>,
  actual: Sifted<T, V>,
  inputs: [Str],
) -> Comparison? {
  proved require expected.has_each_lane_once() and actual.has_each_lane_once()

  refitted = Diagram { ruler: refit.ruler, legend: @legend, lanes: [] }
  above = expected.sound.map(lane => refitted.place_sound(lane))
  below = actual.sound.map(lane => refitted.place_sound(lane))
  drawn_below = pair_up(above, below, inputs).map(((_, lane)) => lane)
  if is_too_large(above + drawn_below, refit.ruler.scale.width()) { return none }

  // What no ruler could show is still listed as the diagram's own ruler found it.
  rejects = expected.unsound_rejects() + actual.unsound_rejects()
  comparison = refitted.compare_placed(above, below, rejects, inputs)
  reason = "refitted, since the diagram has no column for {refit.first.label()}"
  Comparison { ..comparison, picture: @ruler.line_up([:comment(reason)]) + comparison.picture }
}

// This diagram's ruler has been fitted to the lane, so each item has a place.
fn Diagram.place_sound(self, lane: SoundLane<T, V>) -> PlacedLane {
  marks = lane.items.map(item => {
    :placed(mark) = @canvas().place_item(item)
      else panic("a sound item can be drawn under a ruler that was fitted to it")
    mark
  })

  PlacedLane { name: lane.name, marks }
}

// Each mark may have to look at every row, so this stops at the first row that's over the limit.
fn is_too_large(lanes: [PlacedLane], width: Size) -> Bool {
  var rows_left = max_refitted_cells / width
  for lane in lanes {
    var packer = Packer { width }
    for mark in in_packing_order(lane.marks) {
      packer.add(mark)
      if packer.row_count() > rows_left { return true }
    }

    rows_left -= packer.row_count()
  }

  rows_left < 0
}

// Returns none if no result is kept out of the picture just by its times, or if no ruler fits.
// `expected` was sifted from the diagram's lanes, and `actual` from `lanes`.
fn Diagram.refit(
  self,
  expected: Sifted<T, V>,
  actual: Sifted<T, V>,
  lanes: ProofOnly<[Lane<T, V>]>,
) -> Refit<T>? {
  proved require every at: T {
    expected.needs_column(at) == @legend.needs_column(@lanes, at)
      and actual.needs_column(at) == @legend.needs_column(lanes, at)
  }

  // The diagram's ruler is only given up for a result that needs it, and the earliest is named.
  claim if result is some(refit) {
    @legend.needs_column(lanes, refit.first)
      and not @ruler.has_column(refit.first)
      and every at: T {
        if @legend.needs_column(lanes, at) and not @ruler.has_column(at) {
          refit.first.to_ticks() <= at.to_ticks()
        }
      }
  }

  // Nothing on either side is lost from the picture for want of a column.
  claim if result is some(refit) {
    every at: T {
      if @legend.needs_column(@lanes, at) or @legend.needs_column(lanes, at) {
        refit.ruler.has_column(at)
      }
    }
  }

  results = actual.sound_items()
  first = try times_of(results).first_where(at => not @ruler.has_column_for(at))
  items = expected.sound_items() + results
  grid = choose_grid(items, at_most: @ruler.step) catch _ { return none }

  // A caller's type may have times that are between even its smallest round steps.
  if not times_of(items).all(at => grid.has(at)) { return none }
  Refit { ruler: grid.ruler_for(items) catch _ { return none }, first }
}

fn Sifted.sound_items(self) -> List<Item<T, V>> {
  claim every at: T { uses_time(result, at) == @needs_column(at) }

  @sound.flat_map(lane => lane.items)
}

fn Sifted.unsound_rejects(self) -> List<Reject<T, V>> {
  @rejects.filter(reject => not reject.is_sound)
}
