// This file is only here for its proofs. A generic function is proved for the types that it's
// called with, so this calls the package with each type of time.
import time { Date, TimeOfDay }
import ./timeline { Diagram, Lane, Legend, Time }

pub data Sample<T: Time> {
  diagram: Diagram<T, Text>,
  text: Text,
  legend: Legend<Text>,
  lanes: List<Lane<T, Text>>,
  left: Int,
  right: Int,
  at: T,
  ticks: Int,
}

pub fn with_ints(sample: Sample<Int>) -> Bool { keeps_laws(sample) }
pub fn with_durations(sample: Sample<Duration>) -> Bool { keeps_laws(sample) }
pub fn with_moments(sample: Sample<Moment>) -> Bool { keeps_laws(sample) }
pub fn with_dates(sample: Sample<Date>) -> Bool { keeps_laws(sample) }
pub fn with_clock_times(sample: Sample<TimeOfDay>) -> Bool { keeps_laws(sample) }

// The claim is on `Legend.new`.
pub fn with_letters(entries: [(Char, Text)]) -> Bool {
  _ = Legend<Text>.new(entries) catch _ { return false }
  true
}

fn keeps_laws<T: Time + Ordered>(sample: Sample<T>) -> Bool {
  goes_forward(sample.diagram, sample.left, sample.right)
    and ticks_are_exact(sample.at, sample.ticks)
    and is_named(sample.diagram, sample.lanes, sample.at)
    and is_read<T>(sample.text, sample.legend)
    and has_lane(sample.diagram, sample.text)
    and is_fitted(sample.lanes, sample.legend, sample.text)
    and passes(sample.diagram, sample.lanes)
}

// Time increases to the right, by the type's own `<`.
fn goes_forward<T: Time + Ordered>(diagram: Diagram<T, Text>, left: Int, right: Int) -> Bool {
  claim result

  earlier = diagram.time_at(left) else return true
  later = diagram.time_at(right) else return true
  (left < right) == (earlier < later)
}

// Nothing is lost between a time and its ticks, in either direction.
fn ticks_are_exact<T: Time>(at: T, ticks: Int) -> Bool {
  claim result

  if T.from_ticks(ticks) is some(found) and found.to_ticks() != ticks { return false }
  T.from_ticks(at.to_ticks()) == at
}

// An event's time is named just when `time_at` gives it to no column. The claims on `draw` say this
// of every kind of item, but in ticks.
fn is_named<T: Time>(diagram: Diagram<T, Text>, lanes: [Lane<T, Text>], at: T) -> Bool {
  claim if any lane in lanes {
    any event in lane.events { event.at == at }
  } {
    result == every column: Int { diagram.time_at(column) != at }
  }

  // Without this, the proof takes a long search.
  prove identical(T.from_ticks(at.to_ticks()), some(at))

  _ = diagram.draw(lanes) catch error { return error.times().has(at) }
  false
}

// The claims are on `parse`.
fn is_read<T: Time>(text: Str, legend: Legend<Text>) -> Bool {
  _ = timeline.parse<T, Text>(text, legend) catch _ { return false }
  true
}

// The claims are on `lane`.
fn has_lane<T: Time>(diagram: Diagram<T, Text>, name: Str) -> Bool {
  _ = diagram.lane(name) catch _ { return false }
  true
}

// The claim is on `fit`.
fn is_fitted<T: Time>(lanes: [Lane<T, Text>], legend: Legend<Text>, step: Str) -> Bool {
  _ = timeline.fit(lanes, legend, step) catch _ { return false }
  true
}

// The claims are on `assert_matches`, and on `check`, which it calls.
fn passes<T: Time>(diagram: Diagram<T, Text>, actual: [Lane<T, Text>]) -> Bool {
  diagram.assert_matches(actual)
  true
}
