import time { Date, TimeOfDay }
import timeline { DrawProblem, FitError, Hold, Interval, Lane, Time }
import ./helpers { a_at, at, fit, fit_error, parse_capitals, point, points, span }

fn step_for<T: Time>(lane: Lane<T, Text>, step: Str = "") -> Text { fit([lane], step).cut(' ').0 }

fn meetings() -> List<Lane<TimeOfDay, Text>> {
  [
    Lane { name: "req", events: [point("A", "09:00"), point("B", "09:30"), point("B", "16:00")] },
    Lane {
      name: "room",
      intervals: [
        span("A", "09:00", "09:30"),
        span("B", "09:30", "10:30"),
        span("B", "16:00", "17:00"),
      ],
    },
  ]
}

test "the step leaves room for a letter inside each interval" {
  expect fit(meetings()) == """
    15m  | 09:00 10:30 ~ 16:00
    req  | a-b---------~~b----
    room | [a|b--)-----~~[b--)

    """
}

test "ten spaces stay, and eleven become a break" {
  expect fit([points<Int>("0 1 2 13 26 1000000000")]) == """
    1 | 0 2          13 ~ 26 ~ 1000000000
    x | aaa----------a--~~a--~~a---------

    """
}

test "the smallest and the largest Int share a ruler" {
  lane = points<Int>("{Int.min_value()} {Int.max_value()}")
  expect step_for(lane) == "5"
  expect parse_capitals<Int>(fit([lane])).lanes == [lane]
}

test "moments, lengths and dates have short labels" {
  job = Lane<Moment, Text> {
    name: "job",
    intervals: [span("A", "2027-03-01", "2027-03-01T02:00")],
    events: [point("B", "2027-03-01T12:00"), point("B", "2027-03-09T09:00")],
  }

  expect fit([job]) == """
    1h  | 2027-03-01  12:00 ~ 2027-03-09T09:00
    job | [a)---------b-----~~b---------------

    """
  expect fit([Lane { ..points<Duration>("0 90m 72h"), name: "retry" }]) == """
    30m   | 0  1h30m ~ 3d
    retry | a--a-----~~a-

    """
  leave = Lane<Date, Text> {
    name: "leave",
    intervals: [
      Interval { ..span<Date>("A", "2027-03-01", "2027-03-05"), end: :closed(at("2027-03-05")) },
    ],
    holds: [Hold { from: at("2027-12-24"), until: none, value: "B" }],
  }

  expect fit([leave]) == """
    1d    | 2027-03-01 ~ 2027-12-24
    leave | [a--]------~~----------
          = -----------~~b=========>

    """
}

test "a time just after a label keeps its column, before a break and at the end" {
  expect fit([points<Int>("10 12 90 92")]) == "1 | 10 ~ 90\nx | a-a~~a-a\n"
}

test "steps are counted from the earliest time, and a held value needs no room" {
  expect step_for(points<Int>("3 5000000000000000003")) == "5000000000000000000"
  expect step_for(points<Date>("2027-03-02 2027-03-16")) == "1w"
  expect step_for(Lane<Int, Text> { name: "x", holds: [Hold { from: 1, until: 11, value: "A" }] })
    == "10"
}

test "the step is the type's smallest if none leaves room, or if there's one time" {
  expect fit([Lane<Int, Text> { name: "x", intervals: [span("A", "0", "1")] }])
    == "1     | 0\nx [a] | [)\n"
  expect fit([points<TimeOfDay>("09:00")]) == "1ms | 09:00\nx   | a----\n"
}

test "data that has no time can't be fitted" {
  always = Interval<Int, Text> { start: :unbounded, end: :unbounded, value: "A" }
  lanes: List<Lane<Int, Text>> =
    each([], [Lane { name: "x" }], [Lane { name: "x", intervals: [always] }])
  expect fit_error(lanes) == FitError<Int> { problem: :no_time, obstacles: [] }
}

test "fitting names an item with no letter or length, and a bad or repeated lane name" {
  x = Lane<Int, Text> { name: "x", events: [point("Z", "3")], intervals: [span("A", "5", "5")] }
  expect "{fit_error([x])}" == """
    x: can't draw A over [5, 5): it doesn't end after it starts
    x: can't draw Z at 3: its value has no letter in the legend
    """
  expect "{fit_error<Int>([Lane { name: "x" }, Lane { name: "x" }, Lane { name: "a|b" }])}" == """
    can't fit a ruler: the data has no time at all
    x: can't draw the lane: an earlier lane has the same name
    a|b: can't draw the lane: its name wouldn't read back from a margin
    """
}

test "times are named in order, whether they lack a label or a column" {
  first = at<Moment>("9999-12-31T23:00")
  (second, third) = (first + 100h, first + 100h + 30m)
  error = fit_error([a_at([first, second, third])], "1h")
  expect error.problem == :bad_labels([second])
  expect error.obstacles.map(each => each.problem) == [:between_columns(third, second, second + 1h)]
  expect error.times() == [second, third]
}

test "I can give the step" {
  expect fit(meetings(), each("10m", " 10min\u{3000}")) == """
    10m  | 09:00    10:30 ~ 16:00 17:00
    req  | a--b-----------~~b----------
    room | [a-|b----)-----~~[b----)----

    """
  expect fit([points<Int>("-4 10")], "7") == "7 | -4\nx | a-a\n"
  expect fit(meetings(), " ") == fit(meetings())
}

test "a step that I give is drawn short" {
  expect step_for(points<Int>("0"), each("+7", "007")) == "7"
  expect step_for(points<Duration>("0"), "1.5s") == "1s500ms"
  expect step_for(points<TimeOfDay>("09:00"), each("90m", "1h30m0s")) == "1h30m"
  expect step_for(points<Date>("2027-03-01"), "48h") == "2d"
}

test "times that aren't whole steps from the earliest are named" {
  error = fit_error(meetings(), "1h")
  expect error.times() == [at<TimeOfDay>("09:30"), at("10:30")]
  expect "{error}" == """
    req: can't draw B at 09:30: 09:30 falls between the columns at 09:00 and 10:00
    room: can't draw A over [09:00, 09:30): 09:30 falls between the columns at 09:00 and 10:00
    room: can't draw B over [09:30, 10:30): 09:30 falls between the columns at 09:00 and 10:00
    room: can't draw B over [09:30, 10:30): 10:30 falls between the columns at 10:00 and 11:00
    """
}

test "a time that's off my step is between columns however far away, unless its type ends first" {
  expect fit_error([points<Int>("0 1000001")], "2").obstacles.map(each => each.problem)
    == [:between_columns(1_000_001, 1_000_000, 1_000_002)]
  expect fit_error([points<TimeOfDay>("09:00 23:30")], "1h").obstacles.map(each => each.problem)
    == [:off_ruler(at("23:30"))]
}

test "an item that starts and ends at one time with no column is named once, but twice by `draw`" {
  lanes = [
    Lane<Int, Text> { name: "x", events: [point("A", "0")], intervals: [span("A", "1", "1")] },
  ]
  between = DrawProblem<Int>.between_columns(1, 0, 2)
  expect fit_error(lanes, "2").obstacles.map(each => each.problem) == [between, :no_length]
  expect parse_capitals<Int>("2 | 0 4").draw(lanes) fails error
    and error.obstacles.map(each => each.problem) == [between, between, :no_length]
}

test "a step that a margin would refuse is refused" {
  step = each("0", "soon", "-10m", "10", "1us", "\t10m", "\t", "10m\n", "10m |", "10m # minutes")
  expect fit_error(meetings(), step)
    == FitError<TimeOfDay> { problem: :bad_step(step), obstacles: [] }
}

test "a step that's refused doesn't hide the other obstacles" {
  expect "{fit_error<Int>([Lane { name: "x", events: [point("Z", "3")] }], "soon")}" == """
    can't fit a ruler: can't read `soon` as an exact step that's more than zero
    x: can't draw Z at 3: its value has no letter in the legend
    """
  expect fit_error<Int>([], "5").problem == :no_time
}
