// Writes rulers from generated plans, and says what time each column should have.
//
// Nothing here calls the package. Times are made and written by std, so a slip in the package's own
// conversions can't cancel itself out.
import time { Date, TimeOfDay }
import timeline { Time }
import ./helpers { at }

// A type of time, counted in its smallest unit.
pub trait Counted: Time + Ordered {
  // Times for a ruler to start at, some of them near the ends of the type.
  starts() -> List<Int>
  steps() -> List<Int>
  at(count: Int) -> Self?
  write(self, previous: Self?) -> Text
  write_step(count: Int) -> Text

  // As `write`, but it may leave out a date that has changed.
  write_overnight(self, previous: Self?) -> Text { @write(previous) }
}

const minute = 60_000_000
const day = 24 * 60 * minute

pub Int is Counted {
  fn starts() -> List<Int> { [0, -7, 1000, -(1 << 62), 1 << 62] }
  fn steps() -> List<Int> { [1, 2, 5, 1000, 1 << 40] }
  fn at(count: Int) -> Int? { count }
  fn write(self, _previous: Int?) -> Text { "{self}" }
  fn write_step(count: Int) -> Text { "{count}" }
}

pub Duration is Counted {
  fn starts() -> List<Int> { [0, -1_500_000, 7, 90 * minute, -400 * day] }
  fn steps() -> List<Int> { [1, 250_000, 1_500_000, 15 * minute, 7 * day] }
  fn at(count: Int) -> Duration? { count * 1us }
  fn write(self, _previous: Duration?) -> Text { time.format_duration(self) }
  fn write_step(count: Int) -> Text { time.format_duration(count * 1us) }
}

pub TimeOfDay is Counted {
  fn starts() -> List<Int> { [0, 1, 9 * 3_600_000, 22 * 3_600_000, 86_399_980] }
  fn steps() -> List<Int> { [1, 250, 1000, 60_000, 900_000] }

  fn at(count: Int) -> TimeOfDay? {
    if 0 <= count < 86_400_000 { TimeOfDay.from_ms_since_midnight(count) } else { none }
  }

  fn write(self, _previous: TimeOfDay?) -> Text {
    clock = "{@hour}:{Int(@minute).zero_pad(2)}"
    if @second == 0 and @ms == 0 { return clock }
    "{clock}:{Int(@second).zero_pad(2)}.{Int(@ms).zero_pad(3)}"
  }

  fn write_step(count: Int) -> Text { time.format_duration(count * 1ms) }
}

pub Date is Counted {
  // These are in 1970, 1969, just before a leap day, and the years 1 and 9999.
  fn starts() -> List<Int> { [0, -20, 21_230, -719_162, 2_932_850] }
  fn steps() -> List<Int> { [1, 2, 7, 14, 365] }
  fn at(count: Int) -> Date? { (try Date.of(1970, 1, 1)).plus_days(count) }
  fn write(self, _previous: Date?) -> Text { "{self}" }
  fn write_step(count: Int) -> Text {
    if count % 7 == 0 { "{count / 7}w" } else { "{count}d" }
  }
}

pub Moment is Counted {
  fn starts() -> List<Int> {
    [0, -1, -90 * minute, 21_243 * day - 30 * minute, 20_878 * day + 7]
  }

  fn steps() -> List<Int> { [1, 1_000_000, minute, 15 * minute, day] }
  fn at(count: Int) -> Moment? { Moment.epoch() + count * 1us }

  // This writes the shortest kind of label that still spells out each new date.
  fn write(self, previous: Moment?) -> Text {
    (date, clock) = time.format(self).cut('T')
    if previous is some(before) and time.format(before).starts_with(date) { return clock else "" }
    if @micros() % day == 0 { date } else { time.format(self) }
  }

  fn write_overnight(self, previous: Moment?) -> Text {
    is_near = previous is some(before) and before < self <= before + 24h
    if is_near { time.format(self).cut('T').1 else "" } else { Counted.write(self, previous) }
  }

  fn write_step(count: Int) -> Text { time.format_duration(count * 1us) }
}

pub type Few = Int where 0 <= it <= 4

// What comes between a label and the next. A break has `width` more columns than its `~`, and skips
// `steps` steps and a unit, so that it can be very short and needn't keep to the scale.
pub type Gap = spaces(Few) | skip(Skip)
pub data Skip { before: Few, width: Few, steps: u8, is_filled: Bool }
pub type Gaps = List<Gap> where it.size <= 6

pub data Plan {
  start: Few,
  step: Few,
  shows_step: Bool,
  indent: Few,
  gaps: Gaps,
  is_overnight: Bool,
}

// `counts` has an item for each column. `follower` is the last label that no break comes just
// before, if the step is known without it.
pub data Written {
  margin: Text,
  indent: Text,
  labels: Text,
  counts: List<Int?>,
  follower: Follower?,
}

pub data Follower { column: Int, count: Int, previous: Int }

pub fn write_ruler<T: Counted>(plan: Plan) -> Written {
  step = T.steps()[plan.step]
  var count = T.starts()[plan.start], is_step_known = plan.shows_step
  var labels = label<T>(plan, count, none), counts = List<Int?>(), follower: Follower? = none
  for gap in plan.gaps {
    // The columns from this label to the next one or to its break, and then those of the break.
    (spaces, skipped) = match gap {
      :spaces(0) if needs_two_spaces<T>(plan, labels, count) => (2, "")
      :spaces(extra) => (extra + 1, "")
      :skip(skip) =>
        (skip.before, "~" + (if skip.is_filled { "~" } else { " " }).repeat(skip.width))
    }

    timed = labels.char_count() - counts.size + spaces
    next = match gap {
      :spaces(_) => count + timed * step
      :skip(skip) => count + (timed - 1 + skip.steps) * step + 1
    }

    if T.at(next) is none { break }
    for column in 0..timed { counts.push(count + column * step) }
    counts.grow_by(skipped.size, none)
    if gap is :spaces(_) {
      if is_step_known {
        follower = Follower { column: counts.size, count: next, previous: count }
      }

      is_step_known = true
    }

    labels.add(" ".repeat(spaces) + skipped + label<T>(plan, next, count))
    count = next
  }

  for column in 0..labels.char_count() - counts.size { counts.push(count + column * step) }
  margin = if plan.shows_step or not is_step_known { T.write_step(step) } else { "" }
  Written { margin, indent: " ".repeat(plan.indent), labels, counts, follower }
}

// Whether the labels end with a date, and one space would bring a clock time. That's refused.
fn needs_two_spaces<T: Counted>(plan: Plan, labels: Str, count: Int) -> Bool {
  date = labels.replace("~", " ").words().last() else panic("there's a first label")
  next = count + (date.size + 1) * T.steps()[plan.step]
  if Date.parse(date) is none or T.at(next) is none { return false }
  label<T>(plan, next, count).find(':') == 2
}

pub fn label<T: Counted>(plan: Plan, count: Int, previous: Int?) -> Text {
  at = T.at(count) else panic("a label is a time")
  before = if previous is some(n) { T.at(n) } else { none }
  if plan.is_overnight { at.write_overnight(before) } else { at.write(before) }
}

// A line whose cells start at the first label's column.
pub fn Written.line(self, margin: Str, separator: Char, cells: Str) -> Text {
  "{margin.pad_end(20)}{separator}{@indent}{cells}\n"
}

pub fn Written.text(self) -> Text { @line(@margin, '|', @labels) }

pub fn Written.time_at<T: Counted>(self, column: Int) -> T? { T.at(try (try @counts.get(column))) }

// The columns that have a time, with their times.
pub fn Written.timed<T: Counted>(self) -> List<(Int, T)> {
  List
    .filled_by(@counts.size, column => column)
    .filter_map(column => @time_at<T>(column).map(at => (column, at)))
}
