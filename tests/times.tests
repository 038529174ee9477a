import time { Date, TimeOfDay }
import timeline { Time }

fn read<T: Time>(label: Str) -> T? { T.read_label(label, none) }
fn step<T: Time>(text: Str) -> Int? { T.read_step(text) }
fn from_ticks<T: Time>(ticks: Int) -> T? { T.from_ticks(ticks) }

fn comes_back<T: Time>(at: T) -> Bool {
  T.from_ticks(at.to_ticks()) == at and T.read_label(at.label(), none) == at
}

test "a time comes back from its ticks and from its label" (
  count: Int,
  length: Duration,
  date: Date,
  clock: TimeOfDay,
) {
  expect comes_back(count) and comes_back(length) and comes_back(date) and comes_back(clock)
  expect comes_back(date.at(clock) + each(0us, 1us))
}

test "a length is short on a fitted ruler, and long in a message" {
  expect Time.ruler_label(90m, none) == "1h30m" and Time.label(90m) == "1h30m0s"
}

test "a label or a step that's finer than its type is refused" {
  expect read<TimeOfDay>("09:30:00.0001") is none
  expect step<TimeOfDay>("1500us") is none and step<TimeOfDay>("2ms") == 2
  expect step<Date>("36h") is none and step<Date>("2w") == 14
  expect step<Int>("0.5") is none
}

test "ticks outside a type's range are no time at all" {
  expect from_ticks<TimeOfDay>(each(-1, 86_400_000)) is none
  expect from_ticks<Date>(3_000_000) is none
  expect from_ticks<Duration>(Int.max_value()) is none and from_ticks<Moment>(1 << 60) is none
}
