// What it means for results to be just what a diagram shows.
part of timeline

// Each lane has the same items on both sides, except for an input that was left out.
spec fn Diagram.matches(self, actual: [Lane<T, V>], inputs: [Str]) -> Bool {
  every name: Text {
    (inputs.has(name) and every lane in actual { lane.name != name })
      or same_items(items_named(@lanes, name), items_named(actual, name))
  }
}

// A lane that isn't there has no items.
spec fn items_named<T: Time, V: Copy + Owned>(lanes: [Lane<T, V>], name: Str) -> [Item<T, V>] {
  if lanes.find_where(lane => lane.name == name) is some(at) { items_of(lanes[at]) } else { [] }
}

// Each item is on both sides as many times, in any order.
spec fn same_items<T: Time, V: Equal + Copy + Owned>(a: [Item<T, V>], b: [Item<T, V>]) -> Bool {
  every item in a + b { copies(a, item) == copies(b, item) }
}

spec fn copies<T: Time, V: Equal + Copy + Owned>(items: [Item<T, V>], item: Item<T, V>) -> Int {
  items.count(each => same_item(each, item))
}

spec fn same_item<T: Time, V: Equal + Copy + Owned>(a: Item<T, V>, b: Item<T, V>) -> Bool {
  a.kind == b.kind
    and same_bound(a.start, b.start)
    and same_bound(a.end, b.end)
    and a.value == b.value
}

spec fn same_bound<T: Time>(a: Bound<T>, b: Bound<T>) -> Bool {
  match (a, b) {
    (:closed(x), :closed(y)) | (:open(x), :open(y)) => x.to_ticks() == y.to_ticks()
    (:unbounded, :unbounded) => true
    else => false
  }
}

// Each of the lane's items is in a lane of the same name. This doesn't depend on `items_of`.
spec fn Lane.is_among<T: Time, V: Equal + Copy + Owned>(self, lanes: [Lane<T, V>]) -> Bool {
  other = lanes.first_where(lane => lane.name == @name) else Lane<T, V> { name: "" }
  (every a in @events {
    any b in other.events { a.value == b.value and a.at.to_ticks() == b.at.to_ticks() }
  })
    and (every a in @intervals {
      any b in other.intervals {
        a.value == b.value and same_bound(a.start, b.start) and same_bound(a.end, b.end)
      }
    })
    and every a in @holds {
      any b in other.holds {
        a.value == b.value
          and a.from.to_ticks() == b.from.to_ticks()
          and a.until?.to_ticks() == b.until?.to_ticks()
      }
    }
}
