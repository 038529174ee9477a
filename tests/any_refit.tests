// Compares generated results with generated diagrams in each type of time, and reads both sides
// back from the picture.
import time { Date, TimeOfDay }
import timeline { Mismatch }
import ./fit_model { Rounded, Spread, best_step, expect_ruler }
import ./helpers { parse }
import ./plans { Plan, write_ruler }
import ./sketches { Sketches, in_order, lane_at, times_in }

fn check_refit<T: Rounded>(plan: Plan, spread: Spread, drawn: [Sketches; 3]) {
  ruler = write_ruler<T>(plan)
  on_ruler = ruler.timed<T>().map(((_, at)) => at)
  var choices =
    (on_ruler.first_items(2) + Spread { ..spread, start: plan.start }.times<T>()).sorted()
  choices.dedup()
  expected = [lane_at(on_ruler, "in", drawn[0]), lane_at(on_ruler, "out", drawn[1])]
  actual = [lane_at(choices, "out", drawn[2])]
  text = parse<T>(ruler.text()).draw(expected)
  diagram = parse<T>(text)
  picture = diagram.compare(actual, inputs: ["in"])
  first = times_in(actual).first_where(at => not on_ruler.has(at)) else {
    expect picture.lines()[0] == text.lines()[0]
    return
  }

  expect diagram.check(actual, inputs: ["in"]) fails Mismatch { .. }
  lines = picture.lines()
  expect lines[0] == "# refitted, since the diagram has no column for {first.label()}"
  expect picture.contains("# out: unexpected") and not picture.contains("can't draw")
  both = expected[..] + actual
  expect_ruler(lines[1], lines[3], times_in(both), best_step(both, T.steps()[plan.step]))

  (above, below) = picture.cut_text("# actual\n")
  expect parse<T>(above).lanes == expected.map(lane => in_order(lane))
  expect parse<T>("{lines[1]}\n{below else ""}").lanes == actual.map(lane => in_order(lane))
}

test "a picture is refitted just when it has to be, and has both sides at their exact times" (
  plan: Plan,
  spread: Spread,
  drawn: [Sketches; 3],
) {
  check_refit<Int>(plan, spread, drawn)
  check_refit<Duration>(plan, spread, drawn)
  check_refit<TimeOfDay>(plan, spread, drawn)
  check_refit<Date>(plan, spread, drawn)
  check_refit<Moment>(plan, spread, drawn)
}
