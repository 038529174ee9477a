// A caller's type that breaks the rules of `Time` mustn't get a wrong answer.
import sim
import tasks
import timeline { Event, Lane, Legend, Time }

// Its ticks are microseconds, so they round it.
data Nanos { count: Int }

Nanos is Time {
  fn to_ticks(self) -> Int { @count / 1000 }
  fn from_ticks(ticks: Int) -> Nanos? { Nanos { count: ticks * 1000 } }
  fn read_label(label: Str, _previous: Nanos?) -> Nanos? { Nanos { count: try label.to_int() } }
  fn read_step(step: Str) -> Int? { step.to_int() }
  fn label(self) -> Text { "{@count}" }
}

test "a result that's 500 ns late doesn't pass" {
  diagram = timeline.parse<Nanos, Int>("1 | 0\nx | -a", Legend([('a', 1)]))
  late = Lane<Nanos, Int> { name: "x", events: [Event { at: Nanos { count: 1500 }, value: 1 }] }
  sim.allow_panics(1)
  expect tasks.isolated(() => diagram.assert_matches([late])) fails tasks.StopReport { .. }
}
