// Draws a comparison under a fitted ruler, when the diagram's own has no column for a result.
part of timeline

// `items` lack nothing, unless it's a column. `obstacles` are those of all the other items and
// lanes, under the diagram's own ruler.
data Sifted<T: Time, V: Copy + Owned> {
  items: List<Item<T, V>> = [],
  obstacles: List<Obstacle<T>> = [],
}

// Returns none if no result is kept out of the picture just by its times, or if no ruler fits.
fn Diagram.refitted_comparison<T: Time, V: Equal + Copy + Owned + Shown>(
  self,
  lanes: [Lane<T, V>],
  inputs: [Str],
) -> Comparison? {
  actual = @sift(lanes)
  first = try times_of(actual.items).first_where(at => not @ruler.shows(at))
  expected = @sift(@lanes)
  refitted = Diagram {
    ruler: try @ruler.refit(expected.items + actual.items),
    legend: @legend,
    lanes: [],
  }

  comparison = refitted.compare_placed(
    Placement { lanes: refitted.place(@lanes).lanes, obstacles: expected.obstacles },
    Placement { lanes: refitted.place(lanes).lanes, obstacles: actual.obstacles },
    inputs,
  )

  reason =
    @ruler.line_up([:comment("refitted, since the diagram has no column for {first.label()}")])

  Comparison { ..comparison, picture: reason + comparison.picture }
}

// Fits a ruler whose step is no larger than this one's.
fn Ruler.refit<T: Time, V: Copy + Owned>(self, items: [Item<T, V>]) -> Ruler<T>? {
  grid = choose_grid(items, at_most: @step) catch _ { return none }

  // A caller's type may have times that are between even its smallest round steps.
  if not times_of(items).all(at => grid.has(at)) { return none }
  grid.ruler_for(items) catch _ { return none }
}

fn Diagram.sift<T: Time, V: Equal + Copy + Owned + Shown>(
  self,
  lanes: [Lane<T, V>],
) -> Sifted<T, V> {
  var sifted = Sifted<T, V> {}, names = Set<Text>()
  for lane in lanes {
    has_good_name = admit_name(lane.name, edit names, edit sifted.obstacles)
    for item in lane.items() {
      if has_good_name and @legend.problems_with(item).is_empty() {
        sifted.items.push(item)
      } else {
        _ = @place_items(lane.name, [item], edit sifted.obstacles)
      }
    }
  }

  sifted
}
