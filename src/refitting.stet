// Draws a comparison under a fitted ruler, when the diagram's own has no column for a result.
part of timeline

// Each result can add both a row and some columns, so a picture can grow with their square.
const max_refitted_cells = 10_000_000

// `first` is the earliest time that called for this ruler. Each side's obstacles are those that no
// ruler would remove, as the diagram's own ruler finds them.
data Refit<T: Time> {
  ruler: Ruler<T>,
  first: T,
  expected_obstacles: List<TimedObstacle<T>>,
  actual_obstacles: List<TimedObstacle<T>>,
}

// `items` lack nothing, unless it's a column. `obstacles` are those of all the other items and
// lanes.
data Sifted<T: Time, V: Copy + Owned> {
  items: List<Item<T, V>> = [],
  obstacles: List<TimedObstacle<T>> = [],
}

// Returns none if the picture would be too large.
fn Diagram.compare_refitted<T: Time, V: Equal + Copy + Owned + Shown>(
  self,
  refit: Refit<T>,
  lanes: [Lane<T, V>],
  inputs: [Str],
) -> Comparison<T>? {
  refitted = Diagram { ruler: refit.ruler, legend: @legend, lanes: [] }
  expected = Placement { lanes: refitted.place(@lanes).lanes, obstacles: refit.expected_obstacles }
  actual = Placement { lanes: refitted.place(lanes).lanes, obstacles: refit.actual_obstacles }
  below = pair_up(expected.lanes, actual.lanes, inputs).map(((_, lane)) => lane)
  if is_too_large(expected.lanes + below, refit.ruler.scale.width()) { return none }

  comparison = refitted.compare_placed(expected, actual, inputs)
  reason = "refitted, since the diagram has no column for {refit.first.label()}"
  Comparison { ..comparison, picture: @ruler.line_up([:comment(reason)]) + comparison.picture }
}

// Each mark may have to look at every row, so this stops at the first row that's over the limit.
fn is_too_large(lanes: [PlacedLane], width: Size) -> Bool {
  var rows_left = max_refitted_cells / width
  for lane in lanes {
    var packer = Packer { width }
    for mark in in_packing_order(lane.marks) {
      packer.add(mark)
      if packer.row_count() > rows_left { return true }
    }

    rows_left -= packer.row_count()
  }

  rows_left < 0
}

// Returns none if no result is kept out of the picture just by its times, or if no ruler fits.
fn Diagram.refit<T: Time, V: Equal + Copy + Owned + Shown>(self, lanes: [Lane<T, V>]) -> Refit<T>? {
  // The diagram's ruler is only given up for a result that needs it, and the earliest is named.
  claim if result is some(refit) {
    @legend.needs_column(lanes, refit.first)
      and not @ruler.has_column(refit.first)
      and every at: T {
        if @legend.needs_column(lanes, at) and not @ruler.has_column(at) {
          refit.first.to_ticks() <= at.to_ticks()
        }
      }
  }

  // Nothing on either side is lost from the picture for want of a column.
  claim if result is some(refit) {
    every at: T {
      if @legend.needs_column(@lanes, at) or @legend.needs_column(lanes, at) {
        refit.ruler.has_column(at)
      }
    }
  }

  actual = @sift(lanes)
  first = try times_of(actual.items).first_where(at => not @ruler.shows(at))
  expected = @sift(@lanes)
  items = expected.items + actual.items
  grid = choose_grid(items, at_most: @ruler.step) catch _ { return none }

  // A caller's type may have times that are between even its smallest round steps.
  if not times_of(items).all(at => grid.has(at)) { return none }
  Refit {
    ruler: grid.ruler_for(items) catch _ { return none },
    first,
    expected_obstacles: expected.obstacles,
    actual_obstacles: actual.obstacles,
  }
}

fn Diagram.sift<T: Time, V: Equal + Copy + Owned + Shown>(
  self,
  lanes: [Lane<T, V>],
) -> Sifted<T, V> {
  claim every at: T {
    uses_time(result.items, at) == @legend.needs_column(lanes, at)
  }

  var sifted = Sifted<T, V> {}, names = Set<Text>()
  for done, lane in lanes {
    invariant every name: Text {
      names.has(name) == any each in lanes[..done] { each.name == name }
    }

    invariant every at: T {
      uses_time(sifted.items, at) == any index in 0..done {
        is_well_named(lanes, index) and @legend.lane_needs(lanes[index], at)
      }
    }

    has_good_name = admit_name(lane.name, edit names, edit sifted.obstacles)
    items = lane.items()
    kept = items.filter(item => has_good_name and @legend.accepts(item))
    others = items.filter(item => not (has_good_name and @legend.accepts(item)))
    prove has_good_name == is_well_named(lanes, done)
    prove every at: T {
      uses_time(kept, at) == (has_good_name and @legend.lane_needs(lane, at))
    }

    spec before = sifted.items
    sifted.items.extend(kept)
    prove every at: T {
      uses_time(sifted.items, at) == (uses_time(before, at) or uses_time(kept, at))
    }

    _ = @place_items(lane.name, others, edit sifted.obstacles)
  }

  sifted
}

fn Legend.accepts<V: Equal + Copy + Owned, T: Time>(self, item: Item<T, V>) -> Bool {
  claim result == @is_sound(item)

  @problems_with(item).is_empty()
}
