// Why comparing marks, which have columns and letters, is the same as comparing the items.
part of timeline

spec fn marks_named(lanes: [PlacedLane], name: Str) -> [Mark] {
  if lanes.find_where(lane => lane.name == name) is some(at) { lanes[at].marks } else { [] }
}

spec fn has_lane(lanes: [PlacedLane], name: Str) -> Bool {
  any lane in lanes { lane.name == name }
}

spec fn has_distinct_names(lanes: [PlacedLane]) -> Bool {
  every at in 0..lanes.size {
    every earlier in 0..at { lanes[earlier].name != lanes[at].name }
  }
}

spec fn Sifted.has_each_lane_once(self) -> Bool {
  has_distinct_names(@placed)
    and @sound.size == @placed.size
    and every at in 0..@placed.size { @sound[at].name == @placed[at].name }
}

// All is placed unless there's a reject, and the rejects name just the times that have no column.
spec fn Diagram.is_sifted(self, sifted: Sifted<T, V>, lanes: [Lane<T, V>]) -> Bool {
  sifted.rejects.is_empty() == @can_draw(lanes)
    and (if sifted.rejects.is_empty() { @are_placed(sifted.placed, lanes) })
    and every at: T {
      (any reject in sifted.rejects { names_time(reject.problems, at) })
        == (not @ruler.has_column(at) and any lane in lanes { lane.has_time(at) })
    }
}

spec fn Diagram.are_placed(self, placed: [PlacedLane], lanes: [Lane<T, V>]) -> Bool {
  placed.size == lanes.size and every at in 0..lanes.size {
    placed[at].name == lanes[at].name and @are_marks(placed[at].marks, items_of(lanes[at]))
  }
}

spec fn Diagram.are_marks(self, marks: [Mark], items: [Item<T, V>]) -> Bool {
  marks.size == items.size and every at in 0..items.size { @is_mark(marks[at], items[at]) }
}

spec fn Diagram.is_mark(self, mark: Mark, item: Item<T, V>) -> Bool {
  mark.kind == item.kind
    and @ruler.is_placed(mark.start, item.start)
    and @ruler.is_placed(mark.end, item.end)
    and @legend.letter_of(item.value) == mark.value
}

spec fn Ruler.is_placed(self, placed: Bound<Int>, bound: Bound<T>) -> Bool {
  match (placed, bound) {
    (:closed(column), :closed(at)) | (:open(column), :open(at)) =>
      @scale.tick_at(column) == at.to_ticks()
    (:unbounded, :unbounded) => true
    else => false
  }
}

// No two columns have one time, and equal values get one letter, so marks differ just when their
// items do.
proof fn same_mark<T: Time, V: Equal + Copy + Owned>(
  diagram: Diagram<T, V>,
  x: Mark,
  a: Item<T, V>,
  y: Mark,
  b: Item<T, V>,
) {
  require diagram.is_mark(x, a), diagram.is_mark(y, b)
  claim (x == y) == same_item(a, b)
}

proof fn same_count<T: Time, V: Equal + Copy + Owned>(
  diagram: Diagram<T, V>,
  marks: [Mark],
  items: [Item<T, V>],
  mark: Mark,
  item: Item<T, V>,
) {
  require diagram.are_marks(marks, items), diagram.is_mark(mark, item)
  decreases marks.size
  claim marks.count_of(mark) == copies(items, item)

  if marks.size > 0 {
    last = marks.size - 1
    same_count(diagram, marks[..last], items[..last], mark, item)
    same_mark(diagram, marks[last], items[last], mark, item)
  }
}

proof fn same_marks<T: Time, V: Equal + Copy + Owned>(
  diagram: Diagram<T, V>,
  xs: [Mark],
  a: [Item<T, V>],
  ys: [Mark],
  b: [Item<T, V>],
) {
  require diagram.are_marks(xs, a), diagram.are_marks(ys, b)
  claim is_permutation(xs, ys) == same_items(a, b)

  // On each side, a mark is there as many times as its item.
  prove every at in 0..(a + b).size {
    xs.count_of((xs + ys)[at]) == copies(a, (a + b)[at])
      and ys.count_of((xs + ys)[at]) == copies(b, (a + b)[at])
  } by {
    same_count(diagram, xs, a, (xs + ys)[at], (a + b)[at])

    // The same for the other side.
    same_count(diagram, ys, b, (xs + ys)[at], (a + b)[at])
  }
}

spec fn marks_agree(expected: [PlacedLane], actual: [PlacedLane], inputs: [Str]) -> Bool {
  every name: Text {
    (inputs.has(name) and not has_lane(actual, name))
      or is_permutation(marks_named(expected, name), marks_named(actual, name))
  }
}

proof fn marks_decide<T: Time, V: Equal + Copy + Owned>(
  diagram: Diagram<T, V>,
  expected: [PlacedLane],
  actual: [PlacedLane],
  lanes: [Lane<T, V>],
  inputs: [Str],
) {
  require diagram.are_placed(expected, diagram.lanes), diagram.are_placed(actual, lanes)
  claim marks_agree(expected, actual, inputs) == diagram.matches(lanes, inputs)

  prove every name: Text {
    has_lane(actual, name) == (any lane in lanes { lane.name == name })
      and is_permutation(marks_named(expected, name), marks_named(actual, name))
        == same_items(items_named(diagram.lanes, name), items_named(lanes, name))
  } by {
    same_marks(
      diagram,
      marks_named(expected, name),
      items_named(diagram.lanes, name),
      marks_named(actual, name),
      items_named(lanes, name),
    )
  }
}

// Equal counts mean that each item has a match, since one that can be drawn is equal to itself.
proof fn none_is_lost<T: Time, V: Equal + Copy + Owned>(
  diagram: Diagram<T, V>,
  lanes: [Lane<T, V>],
  at: Int,
  others: [Lane<T, V>],
) {
  require diagram.can_draw(lanes), 0 <= at < lanes.size
  claim if same_items(items_named(lanes, lanes[at].name), items_named(others, lanes[at].name))
      or same_items(items_named(others, lanes[at].name), items_named(lanes, lanes[at].name)) {
    lanes[at].is_among(others)
  }

  lane = lanes[at]
  items = items_of(lane)
  found = items_named(others, lane.name)
  if same_items(items, found) or same_items(found, items) {
    prove every item in items { same_item(item, item) }
    prove every item in items { copies(found, item) > 0 }
    prove every item in items {
      any each in found { same_item(each, item) }
    }

    prove every i, a in lane.intervals {
      items[i].kind is :interval
        and identical(items[i].value, a.value)
        and identical(items[i].start, a.start)
        and identical(items[i].end, a.end)
    }

    // Without these two, the intervals take a long search.
    other = others.first_where(each => each.name == lane.name) else Lane<T, V> { name: "" }
    prove every j, each in found {
      if each.kind is :interval {
        j < other.intervals.size
          and identical(each.value, other.intervals[j].value)
          and identical(each.start, other.intervals[j].start)
          and identical(each.end, other.intervals[j].end)
      }
    }

    prove every i, a in lane.intervals {
      any b in other.intervals {
        a.value == b.value and same_bound(a.start, b.start) and same_bound(a.end, b.end)
      }
    } by {
      prove any each in found { same_item(each, items[i]) }
    }

    prove every i, a in lane.events {
      identical(items[lane.intervals.size + i], Item {
        kind: :event,
        start: :closed(a.at),
        end: :closed(a.at),
        value: a.value,
      })
    }

    prove every i, a in lane.holds {
      identical(items[lane.intervals.size + lane.events.size + i].value, a.value)
    }
  }
}
