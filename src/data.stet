// What a diagram holds. T is the type of its times, and V the type of its legend's values.
part of timeline

// In a lane that was read, each list is in order of time. Items that start together are in the
// order of their rows.
pub data Lane<T: Time, V: Copy + Owned> { name: Text, events: List<Event<T, V>> = [] }

pub data Event<T: Time, V: Copy + Owned> { at: T, value: V }

fn Lane.sort(edit self) { @events.sort_by(event => event.at.to_ticks()) }
