// The types of time that a ruler can be labeled in.
part of timeline

import time
import ./labels { micros_per_day }

// A type of time. Int, Duration, Moment, time.Date and time.TimeOfDay have it, and you can give it
// to a type of your own. The package panics if `to_ticks` and `from_ticks` don't undo each other.
pub trait Time: Plain + Equal {
  // Counts the type's smallest unit from some fixed time. A later time has a larger count.
  to_ticks(self) -> Int uses nothing

  // Undoes `to_ticks`, or returns none if the type has no such time.
  from_ticks(ticks: Int) -> Self? uses nothing

  // Reads a ruler's label. It may leave out what it shares with the label before it.
  read_label(label: Str, previous: Self?) -> Self? uses nothing

  // Refuses a label before it's read, if it was most likely meant as something else.
  problem_with_label(_label: Str) -> ParseProblem? uses nothing { none }

  // Refuses a label that's one space after another, if the two would look like one time. A fitted
  // ruler leaves such a label out.
  problem_with_pair(_first: Str, _second: Str) -> ParseProblem? uses nothing { none }

  // Reads a ruler's step, as a number of ticks.
  read_step(step: Str) -> Int? uses nothing

  // Writes the time for a message.
  label(self) -> Text uses nothing

  // Writes the time for a fitted ruler, so that `read_label` reads it back.
  ruler_label(self, _previous: Self?) -> Text uses nothing { @label() }

  // Stands in for `ruler_label` when there's no break since the label before. The eye can count on
  // from that label, so this one may leave out more.
  ruler_label_without_break(self, previous: Self) -> Text uses nothing { @ruler_label(previous) }

  // The steps that a fitted ruler chooses among, from smallest to largest. Any that `read_step`
  // refuses are passed over.
  round_steps() -> List<Text> uses nothing {
    if Self.read_step("1") is none { round_lengths } else { round_numbers }
  }
}

// 1 and 5 times each power of ten that an Int can hold.
const round_numbers: List<Text> = List.filled_by(38, at => "{[1, 5][at % 2] * 10.pow(at / 2)}")

const round_lengths: List<Text> = [
  "1us", "5us", "10us", "50us", "100us", "500us", "1ms", "5ms", "10ms", "50ms", "100ms", "500ms",
  "1s", "5s", "10s", "15s", "30s", "1m", "5m", "10m", "15m", "30m", "1h", "6h", "1d", "1w",
]

// The package works in ticks, so a caller's type that rounded or wrapped them would get wrong
// answers. Every time becomes ticks here when it first arrives, and all ticks go back in `time_of`.
fn ticks_of<T: Time>(at: T) -> Int {
  ticks = at.to_ticks()
  if T.from_ticks(ticks) != at {
    panic("`from_ticks` has to undo `to_ticks`, but doesn't for {at.label()}")
  }

  ticks
}

fn time_of<T: Time>(tick: i128) -> T? {
  at = try T.from_ticks(try Int.of(tick))
  if at.to_ticks() != tick {
    panic("`to_ticks` has to undo `from_ticks`, but doesn't for {tick}")
  }

  at
}

// Labels and steps are whole numbers, such as clock cycles.
Int is Time {
  fn to_ticks(self) -> Int { self }
  fn from_ticks(ticks: Int) -> Int? { ticks }
  fn read_label(label: Str, _previous: Int?) -> Int? { label.to_int() }
  fn read_step(step: Str) -> Int? { step.to_int() }
  fn label(self) -> Text { "{self}" }

  // Otherwise 0123456789, meant as a digit for each column, would be read as one number.
  fn problem_with_label(label: Str) -> ParseProblem? {
    digits = label.strip_prefix("-") else label.trim_prefix("+")
    if digits.size >= 2 and digits[0] == '0' and digits.bytes.all(byte => byte.is_digit()) {
      :leading_zero(label)
    } else {
      none
    }
  }
}

// Labels and steps are lengths such as 0, 250ms or 1h30m.
Duration is Time {
  fn to_ticks(self) -> Int { @micros() }
  fn from_ticks(ticks: Int) -> Duration? { Duration.checked_from_micros(ticks) }

  fn read_label(label: Str, _previous: Duration?) -> Duration? {
    Duration.checked_from_micros(try labels.read_length(label))
  }

  fn read_step(step: Str) -> Int? { labels.read_length(step) }
  fn label(self) -> Text { time.format_duration(self) }
  fn ruler_label(self, _previous: Duration?) -> Text { labels.write_length(@micros()) }
}

// Labels are such as 9:30 or 09:30:15.250, and stay within one day.
time.TimeOfDay is Time {
  fn to_ticks(self) -> Int { @ms_since_midnight() }

  fn from_ticks(ticks: Int) -> time.TimeOfDay? {
    if 0 <= ticks < micros_per_day / 1000 {
      time.TimeOfDay.from_ms_since_midnight(ticks)
    } else {
      none
    }
  }

  fn read_label(label: Str, _previous: time.TimeOfDay?) -> time.TimeOfDay? {
    time.TimeOfDay.from_ms_since_midnight(try in_whole(try labels.read_clock(label), 1000))
  }

  fn read_step(step: Str) -> Int? { in_whole(try labels.read_length(step), 1000) }
  fn label(self) -> Text { labels.write_clock(@ms_since_midnight() * 1000) }
}

// Labels are such as 2027-03-01, and a step is a whole number of days, such as 1d or 2w.
time.Date is Time {
  fn to_ticks(self) -> Int { @day_number() }

  fn from_ticks(ticks: Int) -> time.Date? {
    time.Date.from_day_number(try time.DayNumber.of(ticks))
  }

  fn read_label(label: Str, _previous: time.Date?) -> time.Date? { time.Date.parse(label) }
  fn read_step(step: Str) -> Int? { in_whole(try labels.read_length(step), micros_per_day) }
  fn label(self) -> Text { "{self}" }
}

// Labels are in UTC: 2027-03-01T09:30, 2027-03-01 for its midnight, or 09:30 for the first time
// that the clock shows that after the label before.
Moment is Time {
  fn to_ticks(self) -> Int { @micros() }
  fn from_ticks(ticks: Int) -> Moment? { Moment.checked_from_micros(ticks) }

  fn read_label(label: Str, previous: Moment?) -> Moment? {
    // A clock time is on the date of the label before if it's later in the day, and otherwise on
    // the next. It can't be the first label.
    claim if clock_in(label) is some(clock) {
      if previous is some(before) {
        day = before.micros().floor_div(micros_per_day)
        same_date = day * micros_per_day + clock
        identical(
          result,
          Moment.checked_from_micros(
            if same_date > before.micros() { same_date } else { same_date + micros_per_day }
          ),
        )
      } else {
        result is none
      }
    }

    // It never sends time backward, or skips a day.
    claim if clock_in(label) is not none and previous is some(before) and result is some(at) {
      0s < at - before <= 24h
    }

    if time.Date.parse(label) is some(date) { return date.start_of_day() }
    match label.trim_suffix("Z").cut('T') {
      (date, some(clock)) =>
        (try time.Date.parse(date)).start_of_day() + (try labels.read_clock(clock)) * 1us
      (clock, none) => next_at_clock(try previous, try labels.read_clock(clock))
    }
  }

  // Otherwise 2027-03-01 11:00, meant as one time, would start the ruler at midnight.
  fn problem_with_pair(first: Str, second: Str) -> ParseProblem? {
    if time.Date.parse(first) is none { return none }
    labels.read_clock(second.trim_suffix("Z")).map(_ => :split_moment(first, second))
  }

  fn read_step(step: Str) -> Int? { labels.read_length(step) }

  fn label(self) -> Text {
    // A Moment can be outside the years that a Date covers.
    day = time.DayNumber.of(@micros().floor_div(micros_per_day))
      else return "1970-01-01 + {@micros()}us"
    "{time.Date.from_day_number(day)}T{labels.write_clock(clock_of(self))}"
  }

  fn ruler_label(self, previous: Moment?) -> Text {
    if previous?.round_down(24h) == @round_down(24h) { return labels.write_clock(clock_of(self)) }
    Time.label(self).trim_suffix("T00:00")
  }

  fn ruler_label_without_break(self, previous: Moment) -> Text {
    clock = clock_of(self)
    if clock != 0 and next_at_clock(previous, clock) == self { return labels.write_clock(clock) }
    @ruler_label(previous)
  }
}

// The microseconds since midnight, if the label is just a clock time.
spec fn clock_in(label: Str) -> Int? {
  if time.Date.parse(label) is not none { return none }
  (clock, none) = label.trim_suffix("Z").cut('T') else return none
  labels.read_clock(clock)
}

// The microseconds since midnight.
fn clock_of(at: Moment) -> Int { at.micros().floor_mod(micros_per_day) }

// Returns the first moment after `previous` that's `clock` microseconds past a midnight, or none if
// a Moment can't be that late.
fn next_at_clock(previous: Moment, clock: Int) -> Moment? {
  require 0 <= clock < micros_per_day

  ahead = clock - clock_of(previous)
  Moment.checked_from_micros(previous.micros() + ahead + if ahead > 0 { 0 } else { micros_per_day })
}

// Converts microseconds to a larger unit, or returns none if that would round them.
fn in_whole(micros: Int, unit: Int) -> Int? {
  require unit > 0

  if micros % unit == 0 { micros / unit } else { none }
}
