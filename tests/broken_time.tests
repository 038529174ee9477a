// A caller's type that breaks the rules of `Time` mustn't get a wrong answer.
import sim
import tasks
import timeline { Event, Hold, Interval, Lane, Time }
import ./helpers { Color, parse }
import ./plans { label }

// Its ticks are microseconds, so they round it.
data Nanos { count: Int }

Nanos is Time {
  fn to_ticks(self) -> Int { @count / 1000 }
  fn from_ticks(ticks: Int) -> Nanos? { Nanos { count: ticks * 1000 } }
  fn read_label(label: Str, _previous: Nanos?) -> Nanos? { Nanos { count: try label.to_int() } }
  fn read_step(step: Str) -> Int? { step.to_int() }
  fn label(self) -> Text { "{@count}" }
}

// Its ticks wrap around, where they should run out.
data Hour { number: Int }

Hour is Time {
  fn to_ticks(self) -> Int { @number }
  fn from_ticks(ticks: Int) -> Hour? { Hour { number: ticks.floor_mod(12) } }
  fn read_label(label: Str, _previous: Hour?) -> Hour? { Hour { number: try label.to_int() } }
  fn read_step(step: Str) -> Int? { step.to_int() }
  fn label(self) -> Text { "{@number}" }
}

test "a result that's 500 ns late doesn't pass" {
  diagram = parse<Nanos>("1 | 0\nx | -a")
  late = Lane<Nanos, Color> {
    name: "x",
    events: [Event { at: Nanos { count: 1500 }, value: :amber }],
  }

  sim.allow_panics(1)
  expect tasks.isolated(() => diagram.assert_matches([late])) fails tasks.StopReport { .. }
}

type Error = Int where 0 <= it < 1000

test "a check only passes if every time is exactly the one that was drawn" (error: Error) {
  diagram = parse<Nanos>("1 | 0\nx | a[a)\n  = -a=-")
  wrong = each(0..5)
  times = List.filled_by(5, at => Nanos {
    count: [0, 1000, 3000, 1000, 3000][at] + if at == wrong { error } else { 0 },
  })

  lane = Lane<Nanos, Color> {
    name: "x",
    events: [Event { at: times[0], value: :amber }],
    intervals: [Interval { start: :closed(times[1]), end: :open(times[2]), value: :amber }],
    holds: [Hold { from: times[3], until: times[4], value: :amber }],
  }

  sim.allow_panics(1)
  tasks.isolated(() => diagram.assert_matches([lane])) catch _ {
    expect error != 0
    return
  }

  expect error == 0
}

test "a label that's accepted is the time of its column" (error: Error) {
  count = 1000 + error
  sim.allow_panics(1)
  diagram = tasks.isolated(() => parse<Nanos>("1 | {count}")) catch tasks.StopReport(_) {
    expect error != 0
    return
  }

  expect diagram.time_at(0) == Nanos { count }
}

test "a column is never given a time that has wrapped around" {
  (first, width) = (each(0..12), each(2..5))
  sim.allow_panics(1)
  hours = tasks.isolated(() => {
    diagram = parse<Hour>("1 | {first}\nx | {"-".repeat(width)}")
    List.filled_by(width, column => diagram.time_at(column)?.number)
  }) catch tasks.StopReport(_) {
    expect first + width > 12
    return
  }

  for column in 0..width { expect hours[column] == first + column }
}
