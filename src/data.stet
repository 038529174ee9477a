// What a diagram holds. T is the type of its times, and V the type of its legend's values.
part of timeline

// In a lane that was read, each list is in order of time. Items that start together are in the
// order of their rows.
pub data Lane<T: Time, V: Copy + Owned> {
  name: Text,
  events: List<Event<T, V>> = [],
  intervals: List<Interval<T, V>> = [],
  holds: List<Hold<T, V>> = [],
}

pub data Event<T: Time, V: Copy + Owned> { at: T, value: V }

pub data Interval<T: Time, V: Copy + Owned> { start: Bound<T>, end: Bound<T>, value: V }

// A value that's held from one time up to, but not including, another. If `until` is none, it's
// never let go.
pub data Hold<T: Time, V: Copy + Owned> { from: T, until: T?, value: V }

// A closed end includes its time, and an open one leaves it out.
pub type Bound<T: Time> = closed(T) | open(T) | unbounded

pub fn Bound.time(self) -> T? {
  match self {
    :closed(at) | :open(at) => at
    :unbounded => none
  }
}

// Orders starts by their times, with an unbounded one first.
fn Bound.start_key(self) -> (Bool, Int) {
  if @time() is some(at) { (true, at.to_ticks()) } else { (false, 0) }
}

fn Lane.sort(edit self) {
  claim @reorders(old self)

  @events.sort_by(event => event.at.to_ticks())
  @intervals.sort_by(interval => interval.start.start_key())
  @holds.sort_by(hold => hold.from.to_ticks())
}

spec fn Lane.reorders(self, other: Lane<T, V>) -> Bool {
  @name == other.name
    and is_permutation(@events, other.events)
    and is_permutation(@intervals, other.intervals)
    and is_permutation(@holds, other.holds)
}
