// Makes lanes from generated sketches, for any ruler.
import timeline { Bound, Event, Hold, Interval, Lane, Time }
import ./helpers { Color, hold, interval }

pub type Edge = closed | open | unbounded
pub type Shape = event | interval(Edge, Edge) | hold(Bool)

// `from` and `to` choose among some times, and wrap around if there are fewer.
pub data Sketch { shape: Shape, from: u8, to: u8, color: Color }
pub type Sketches = List<Sketch> where it.size <= 6

pub fn bound<T: Time>(edge: Edge, at: T) -> Bound<T> {
  match edge {
    :closed => :closed(at)
    :open => :open(at)
    :unbounded => :unbounded
  }
}

// Each sketch is an item at some of `times`, which are in order. One that would have no length is
// an event.
pub fn lane_at<T: Time>(times: [T], name: Str, sketches: [Sketch]) -> Lane<T, Color> {
  var lane = Lane<T, Color> { name }
  for Sketch { shape, from: one, to: other, color: value } in sketches {
    from = times[min(one % times.size, other % times.size)]
    to = times[max(one % times.size, other % times.size)]
    match shape {
      :interval(start, end) if from != to or start is :unbounded or end is :unbounded =>
        lane.intervals.push(Interval { start: bound(start, from), end: bound(end, to), value })
      :hold(true) if from != to => lane.holds.push(Hold { from, until: to, value })
      :hold(false) => lane.holds.push(Hold { from, until: none, value })
      else => lane.events.push(Event { at: from, value })
    }
  }

  lane
}

pub fn in_order<T: Time + Ordered>(lane: Lane<T, Color>) -> Lane<T, Color> {
  started = lane.intervals.filter(each => each.start is not :unbounded)
  Lane {
    name: lane.name,
    events: lane.events.sorted_by(each => each.at),
    intervals: lane.intervals.filter(each => each.start is :unbounded)
      + started.sorted_by(each => each.start.time() else panic("it has a start")),
    holds: lane.holds.sorted_by(each => each.from),
  }
}

// The time of each event, and of each end that an interval or a held value has.
pub fn ends_in<T: Time>(lane: Lane<T, Color>) -> List<T> {
  lane.events.map(event => event.at)
    + lane.intervals.filter_map(interval => interval.start.time())
    + lane.intervals.filter_map(interval => interval.end.time())
    + lane.holds.map(hold => hold.from)
    + lane.holds.filter_map(hold => hold.until)
}

// In order, and once each.
pub fn times_in<T: Time + Ordered>(lanes: [Lane<T, Color>]) -> List<T> {
  var times = lanes.flat_map(lane => ends_in(lane)).sorted()
  times.dedup()
  times
}
