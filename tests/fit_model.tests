// Generates times that are near and far apart, and says plainly what ruler should be fitted to
// them.
import time { Date, TimeOfDay }
import timeline { Lane, Time }
import ./helpers { Color }
import ./plans { Counted, Few }
import ./sketches { times_in }

pub trait Rounded: Counted {
  // The round steps, in the type's smallest unit.
  round() -> List<Int>

  // Any label but the first.
  later_label(self, previous: Self, _is_after_break: Bool) -> Text { @ruler_label(previous) }

  // Whether two labels and the spaces between them look like one time.
  looks_like_one(_labels: Str) -> Bool { false }
}

pub Int is Rounded {
  fn round() -> List<Int> {
    List.filled_by(19, n => 10.pow(n)).flat_map(n => [n, 5 * n].list())
  }
}

pub Duration is Rounded {
  fn round() -> List<Int> { round_lengths(1us) }
}

pub Moment is Rounded {
  fn round() -> List<Int> { round_lengths(1us) }

  fn later_label(self, previous: Moment, is_after_break: Bool) -> Text {
    whole = Time.label(self)
    (date, some(clock)) = whole.cut('T') else panic("it's in the calendar")
    if clock == "00:00" { return date }
    if self - previous > 24h { return whole }
    if is_after_break and not Time.label(previous).starts_with(date) { whole } else { clock }
  }

  fn looks_like_one(labels: Str) -> Bool {
    Moment.read_label(labels.replace(" ", "T"), none) is not none
  }
}

pub TimeOfDay is Rounded {
  fn round() -> List<Int> { round_lengths(1ms) }
}

pub Date is Rounded {
  fn round() -> List<Int> { round_lengths(24h) }
}

fn round_lengths(unit: Duration) -> List<Int> {
  lengths = [1, 5, 10, 50, 100, 500].flat_map(n => [n * 1us, n * 1ms].list())
    + [1, 5, 10, 15, 30].flat_map(n => [n * 1s, n * 1m].list())
    + [1h, 6h, 24h, 168h]
  lengths.filter(length => length >= unit).map(length => length / unit).sorted()
}

// Each time is a stride after the last: `count` round steps, `larger` sizes up from the `base` one.
pub data Spread { start: Few, base: u8, strides: Strides }
pub data Stride { count: Count, larger: Few, is_huge: Bool }
pub type Strides = List<Stride> where it.size <= 8
pub type Count = Int where 1 <= it <= 32

// A stride is passed over if it would leave the times that can be written.
pub fn Spread.times<T: Rounded>(self) -> List<T> {
  round = T.round()
  var count = T.starts()[@start], times = [T.at(count)].filter_map(at => at)
  for stride in @strides {
    size = Int(@base) % round.size
      + stride.larger * if stride.is_huge { 5 } else { stride.larger / 4 }
    next = Int.of(i128(round[min(size, round.size - 1)]) * stride.count + count) else continue
    at = T.at(next) else continue
    if T.read_label(at.label(), none) != at { continue }
    times.push(at)
    count = next
  }

  times
}

pub fn distance<T: Rounded>(from: T, to: T) -> i128 { i128(to.to_ticks()) - from.to_ticks() }

// The data has at least one time.
pub fn best_step<T: Rounded>(lanes: [Lane<T, Color>], at_most: Int) -> Int {
  times = times_in(lanes)
  if times.size == 1 { return 1 }
  lengths = lanes
    .flat_map(lane => lane.intervals)
    .filter_map(each => distance(try each.start.time(), try each.end.time()))
  T.round().last_where(
    step => step <= at_most
      and times.all(at => distance(times[0], at) % step == 0)
      and lengths.all(length => length / step >= 2)
  ) else 1
}

// Checks a ruler's line, and the first row beneath it, for times that are whole steps apart.
pub fn expect_ruler<T: Rounded>(line: Str, row: Str, times: [T], step: Int) {
  var labeled = times[0], label = times[0].ruler_label(none), labels = ""
  for at in times[1..] {
    spaces = distance(labeled, at) / step - label.size
    if spaces < 1 { continue }
    next = at.later_label(labeled, spaces > 10)
    if spaces == 1 and T.looks_like_one("{label} {next}") { continue }

    // A break can't begin in a column that one of the times needs.
    is_needed = times.any(each => distance(labeled, each) / step == label.size + 1)
    skip = if is_needed { "  ~ " } else { " ~ " }
    labels += label + if spaces <= 10 { " ".repeat(Int(spaces)) } else { skip }
    label = next
    labeled = at
  }

  (margin, rest) = line.cut_text(" | ")
  expect T.read_step(margin.trim()) == step and rest == labels + label
  reach = max(label.size, Int(distance(labeled, times[times.size - 1]) / step) + 1)
  expect row.trim_suffix(">").size == margin.size + 3 + labels.size + reach
}
