// Fits rulers to generated data in each type of time, and checks them against a plain model.
import time { Date, TimeOfDay }
import timeline { Event, FitError, Lane }
import ./fit_model { Count, Rounded, Spread, best_step, distance, expect_ruler }
import ./helpers { Color, colors, parse }
import ./plans { Counted, Few }
import ./sketches { Sketch, in_order, lane_at, times_in }

// `step` is given if it's some, and chosen otherwise.
fn check_fit<T: Rounded>(spread: Spread, drawn: [List<Sketch>], step: Int?) {
  choices = spread.times<T>()
  lanes = List.filled_by(drawn.size, at => lane_at(choices, "lane {at}", drawn[at]))
  times = times_in(lanes)
  between = times.filter(at => distance(times[0], at) % (step else 1) != 0)
  text = timeline.fit(
    lanes,
    colors(),
    step.map(count => T.write_step(count)) else "",
  ) catch FitError(error) {
    expect times.is_empty() or not between.is_empty()
    expect error.times() == between and (error.problem == :no_time) == times.is_empty()
    return
  }

  expect between.is_empty()
  expect parse<T>(text).lanes == lanes.map(lane => in_order(lane))
  lines = text.lines()
  expect_ruler(lines[0], lines[1], times, step else best_step(lanes, Int.max_value()))
}

test "a fitted diagram has the best ruler, and reads back" (
  spread: Spread,
  drawn: List<List<Sketch>>,
) {
  check_fit<Int>(spread, drawn, none)
  check_fit<Duration>(spread, drawn, none)
  check_fit<TimeOfDay>(spread, drawn, none)
  check_fit<Date>(spread, drawn, none)
  check_fit<Moment>(spread, drawn, none)
}

test "data that's fitted with my step reads back, or just the times between columns are named" (
  spread: Spread,
  drawn: List<List<Sketch>>,
  step: Few,
) {
  check_fit<Int>(spread, drawn, Int.steps()[step])
  check_fit<Duration>(spread, drawn, Duration.steps()[step])
  check_fit<TimeOfDay>(spread, drawn, TimeOfDay.steps()[step])
  check_fit<Date>(spread, drawn, Date.steps()[step])
  check_fit<Moment>(spread, drawn, Moment.steps()[step])
}

// The spreads above seldom have labels that are near both a midnight and each other.
test "moments that are hours apart have the best labels, and read back" (
  start: u8,
  strides: List<Count>,
) {
  check_strides(Moment.epoch() + (Int(start) - 100) * 1h, strides, each(15m, 1h, 2h, 4h))
}

test "moments soon after a label that's just a date have the best labels, and read back" {
  strides = [each(9..14), each(1..14), each(1, 30)].list()
  for step in [15m, 1h, 2h, 4h] {
    check_strides(Moment.epoch(), strides, step)
    check_strides(Moment.epoch() - 40 * step, [40] + strides, step)
  }
}

fn check_strides(start: Moment, strides: [Int], step: Duration) {
  var times: List<Moment> = [start]
  for stride in strides { times.push(times[times.size - 1] + stride * step) }
  lane = Lane<Moment, Color> { name: "x", events: times.map(at => Event { at, value: :blue }) }
  text = timeline.fit([lane], colors(), Moment.write_step(step.micros()))
  expect parse<Moment>(text).lanes == [lane]
  expect_ruler(text.lines()[0], text.lines()[1], times, step.micros())
}

fn check_round_steps<T: Rounded>() {
  for step in T.round() {
    (some(from), some(to)) = (T.at(0), T.at(step)) else continue
    lane = lane_at([from, to], "x", [Sketch { shape: :hold(true), from: 0, to: 1, color: :blue }])
    expect T.read_step(timeline.fit([lane], colors()).cut(' ').0) == step
  }
}

test "each round step can be chosen" {
  check_round_steps<Int>()
  check_round_steps<Duration>()
  check_round_steps<TimeOfDay>()
  check_round_steps<Date>()
  check_round_steps<Moment>()
}

test "any Ints and any lengths read back" (
  counts: List<Int>,
  lengths: List<Duration>,
  drawn: List<Sketch>,
) {
  reads_back(counts + [each(0, Int.min_value(), Int.max_value())], drawn)
  reads_back(lengths + [each(Int.min_value(), Int.max_value()) * 1us], drawn)
}

fn reads_back<T: Rounded>(times: [T], drawn: [Sketch]) {
  lane =
    lane_at(times.sorted(), "x", drawn + [Sketch { shape: :event, from: 0, to: 0, color: :blue }])
  expect parse<T>(timeline.fit([lane], colors())).lanes == [in_order(lane)]
}
