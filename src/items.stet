// Events, intervals and held values in one form, so that drawing can treat them alike.
part of timeline

type Kind = interval | event | hold

// An event, an interval or a held value, in one form. An event starts and ends at once.
data Item<T: Time, V: Copy + Owned> { kind: Kind, start: Bound<T>, end: Bound<T>, value: V }

fn Lane.items(self) -> List<Item<T, V>> {
  claim identical(result, items_of(self))
  claim every at: T {
    @has_time(at) == any item in result { item.has_time(at) }
  }

  var items = List<Item<T, V>>()
  items.reserve(@intervals.size + @events.size + @holds.size)
  for Interval { start, end, value } in @intervals {
    items.push(Item { kind: :interval, start, end, value })
  }

  for done, Event { at, value } in @events {
    invariant identical(items, items_of(self)[..@intervals.size + done])

    items.push(Item { kind: :event, start: :closed(at), end: :closed(at), value })
  }

  for Hold { from, until, value } in @holds {
    end: Bound<T> = if until is some(at) { :open(at) } else { :unbounded }
    items.push(Item { kind: :hold, start: :closed(from), end, value })
  }

  items
}

fn Item.lacks_length(self) -> Bool {
  @kind is not :event
    and @start.time() is some(first)
    and @end.time() is some(last)
    and first.to_ticks() >= last.to_ticks()
}

// The times of its ends, once each.
fn Item.times(self) -> List<T> {
  claim every at: T { result.has(at) == @has_time(at) }

  var times = List<T>()
  if @start.time() is some(at) { times.push(at) }
  if @end.time() is some(at) { times.push_unique(at) }
  times
}

// In order, and once each.
fn times_of<T: Time, V: Copy + Owned>(items: [Item<T, V>]) -> List<T> {
  claim every at: T { result.has(at) == uses_time(items, at) }
  claim every right in 0..result.size {
    every left in 0..right { result[left].to_ticks() <= result[right].to_ticks() }
  }

  var times = List<T>()
  for done, item in items {
    invariant every at: T { times.has(at) == uses_time(items[..done], at) }

    times.append(item.times())
  }

  times.sort_by(at => at.to_ticks())
  times.dedup()
  times
}

fn Item.describe<T: Time, V: Copy + Owned + Shown>(self) -> Text {
  match @kind {
    :event => "{@value} at {@start.describe()}"
    :interval => "{@value} over {@describe_ends()}"
    :hold => "{@value} held over {@describe_ends()}"
  }
}

fn Item.describe_ends(self) -> Text {
  opener = if @start is :closed(_) { '[' } else { '(' }
  closer = if @end is :closed(_) { ']' } else { ')' }
  "{opener}{@start.describe()}, {@end.describe()}{closer}"
}

fn Bound.describe(self) -> Text { @time().map(at => at.label()) else "..." }
