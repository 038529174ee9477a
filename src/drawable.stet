// What can be drawn, in the words that the claims on `draw` and `check` use.
part of timeline

// Every item fits the ruler and the legend, and every lane has a name of its own.
spec fn Diagram.can_draw(self, lanes: [Lane<T, V>]) -> Bool {
  every at, lane in lanes {
    is_lane_name(lane.name)
      and (every earlier in 0..at { lanes[earlier].name != lane.name })
      and every item in items_of(lane) { @fits(item) }
  }
}

spec fn Diagram.fits(self, item: Item<T, V>) -> Bool {
  (if item.start.time() is some(start) { @ruler.has_column(start) })
    and (if item.end.time() is some(end) { @ruler.has_column(end) })
    and (any _, value in @legend.values { value == item.value })
    and (item.kind is :event or has_length(item))
}

spec fn has_length<T: Time, V: Copy + Owned>(item: Item<T, V>) -> Bool {
  (some(start), some(end)) = (item.start.time(), item.end.time()) else return true
  start.to_ticks() < end.to_ticks()
}

spec fn Ruler.has_column(self, at: T) -> Bool {
  any column in 0..@scale.width() { @scale.tick_at(column) == at.to_ticks() }
}

// Whether anything in the lane happens, starts or ends at this time.
spec fn Lane.has_time(self, at: T) -> Bool {
  (any event in @events { event.at == at })
    or (any interval in @intervals { interval.start.time() == at or interval.end.time() == at })
    or (any hold in @holds { hold.from == at or hold.until == at })
}

spec fn Item.has_time(self, at: T) -> Bool { @start.time() == at or @end.time() == at }

spec fn items_of<T: Time, V: Copy + Owned>(lane: Lane<T, V>) -> [Item<T, V>] {
  lane.intervals.map(it => Item { kind: :interval, start: it.start, end: it.end, value: it.value })
    + lane.events.map(it => Item {
      kind: :event,
      start: :closed(it.at),
      end: :closed(it.at),
      value: it.value,
    })
    + lane.holds.map(it => Item<T, V> {
      kind: :hold,
      start: :closed(it.from),
      end: if it.until is some(at) { :open(at) } else { :unbounded },
      value: it.value,
    })
}

spec fn names_time<T: Time>(problems: [DrawProblem<T>], at: T) -> Bool {
  any problem in problems { problem.time() == at }
}
