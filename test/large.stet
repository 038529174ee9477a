// Reads, draws, fits and compares diagrams that are far larger than anyone would write, to show
// that the work doesn't grow much faster than the text.
import timeline { Event, Lane, Legend }

fn try_out(title: Str, text: Str) {
  start = Clock.monotonic()
  legend = Legend<Int>.new([('a', 1), ('b', 2)])
  diagram = timeline.parse<Int, Int>(text, legend)
  _ = diagram.draw(diagram.lanes)
  _ = timeline.fit(diagram.lanes, legend)
  diagram.assert_matches(diagram.lanes)

  // Every event is moved off its column.
  moved = diagram.lanes.map(lane => Lane {
    ..lane,
    events: lane.events.map(event => Event { ..event, at: event.at + 1 }),
  })

  picture = diagram.compare(moved)
  if not picture.starts_with("# refitted") or not picture.contains("unexpected") {
    panic("the moved events weren't drawn")
  }

  Console.print("{title}: {text.size} bytes in {Clock.monotonic() - start}")
}

// A month of shifts for 400 people, with each time up to ten minutes late, is too large to refit.
fn try_late_rota() {
  start = Clock.monotonic()
  rows = List.filled_by(400, at => "{at.zero_pad(3)} | {"--------[a------)-------".repeat(30)}\n")
  diagram = timeline.parse<Moment, Int>("1h  | 2027-03-01\n" + rows.join(""), Legend([('a', 1)]))
  var late = copy diagram.lanes
  for person, edit lane in late {
    for day, edit shift in lane.intervals {
      (:closed(from), :open(until)) = (shift.start, shift.end) else panic("a shift has two ends")
      shift.start = :closed(from + (person * 31 + day * 7) % 601 * 1s)
      shift.end = :open(until + (person * 17 + day) % 601 * 1s)
    }
  }

  picture = diagram.compare(late)
  if not picture.starts_with("1h  | 2027-03-01\n") or picture.size > 10_000_000 {
    panic("the rota's picture has to keep its ruler")
  }

  Console.print("late rota: a picture of {picture.size} bytes in {Clock.monotonic() - start}")
}

fn main() {
  try_out("wide", "2 | 0\nx | {"a-[a|b)-".repeat(50_000)}\n  = {"a=b-".repeat(100_000)}")
  try_out(
    "many lanes",
    "2      | 0\n" + List.filled_by(50_000, at => "{at.zero_pad(6)} | a[b)\n").join(""),
  )
  try_out("many at once", "2 | 0\nx | a-\n" + "  | b\n".repeat(100_000))
  try_out("wide and deep", "2 | 0\nx | a\n" + "  | {"a-[b)".repeat(200)}\n".repeat(1000))
  try_late_rota()
}
