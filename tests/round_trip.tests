// Tries drawing and reading on generated data, against what the ruler plainly says.
import timeline { Lane }
import ./helpers { Color, event, hold, interval, parse }
import ./sketches { Edge, Shape, Sketch, in_order, lane_at }

const ruler = "2 | 0 4 ~ 21 27"
const column_times = [0, 2, 4, 6, 21, 23, 25, 27, 29]

fn lane_of(name: Str, items: [Sketch]) -> Lane<Int, Color> { lane_at(column_times, name, items) }

test "data on the columns is drawn, and reads back exactly" (drawn: List<List<Sketch>>) {
  lanes = List.filled_by(drawn.size, at => lane_of("lane {at}", drawn[at]))
  text = parse<Int>(ruler).draw(lanes)
  again = parse<Int>(text)
  expect again.lanes == lanes.map(in_order)
  expect again.draw(again.lanes) == text
}

test "any two items share a lane" {
  shapes: List<Shape> = [:event, :hold(true), :hold(false)]
    + Edge.all.flat_map(start => Edge.all.map(end => Shape.interval(start, end)))
  spans: List<(u8, u8)> = [(0, 0), (0, 1), (1, 3), (3, 4), (4, 8), (8, 8)]
  items =
    shapes.flat_map(shape => spans.map(((from, to)) => Sketch { shape, from, to, color: :amber }))
  diagram = parse<Int>(ruler)
  for first in items {
    for second in items {
      lane = lane_of("x", [first, Sketch { ..second, color: :blue }])
      expect parse<Int>(diagram.draw([lane])).lanes == [in_order(lane)]
    }
  }
}

type Near = Int where -2 <= it <= 32

test "just the times that have no column are named" (
  events: List<Near>,
  spans: List<(Near, Near)>,
) {
  lane = Lane {
    name: "x",
    events: events.map(at => event(at, :amber)),
    intervals: spans.map(((a, b)) => interval(:open(min(a, b)), :closed(max(a, b) + 1), :blue)),
    holds: spans.map(((a, b)) => hold(min(a, b) - 1, max(a, b), :blue)),
  }

  used = events.map(at => Int(at))
    + spans.flat_map(((a, b)) => [min(a, b) - 1, min(a, b), max(a, b), max(a, b) + 1].list())
  diagram = parse<Int>(ruler)
  var named = List<Int>()
  _ = diagram.draw([lane]) catch error { named = error.times() }
  expect named == Set.of(used.filter(at => not column_times.has(at))).keys().sorted()
}

test "any name is drawn so that it reads back, or is refused" (name: Text) {
  lanes = [
    lane_of(name, [Sketch { shape: :interval(:closed, :open), from: 0, to: 1, color: :blue }]),
  ]
  diagram = parse<Int>(ruler)
  text = diagram.draw(lanes) catch error {
    expect error.obstacles.map(obstacle => obstacle.problem) == [:bad_name]
    return
  }

  expect parse<Int>(text).lanes == lanes
}

test "names whose width is hard to tell are lined up" {
  name = each(
    "e\u{301}",
    "\u{301}",
    "❤\u{fe0f}",
    "👩\u{200d}",
    "👩\u{200d}💻",
    "\u{fe0f}x",
    "🇫",
    "x\u{a0}y",
  )
  lanes = [
    lane_of(name, [Sketch { shape: :interval(:closed, :open), from: 0, to: 1, color: :blue }]),
    lane_of("long name", []),
  ]
  expect parse<Int>(parse<Int>(ruler).draw(lanes)).lanes == lanes
}

// This tries all rows of up to five cells. Column 2 is the break.
test "a row is refused, or each of its letters is in the data" {
  separator = each("|", "=")
  alphabet = "a-~[]()|<>=".char_list()
  for size in 0..=5 {
    for code in 0..alphabet.size.pow(size) {
      var cells = ""
      for place in 0..size {
        cells.push_char(alphabet[code / alphabet.size.pow(place) % alphabet.size])
      }

      diagram = parse<Int>("1 |0 ~5\nx {separator}{cells}") catch _ { continue }
      lane = diagram.lanes[0]
      expect lane.events.size + lane.intervals.size + lane.holds.size == cells.count("a")
      expect parse<Int>(diagram.draw([lane])).lanes == [lane]
    }
  }
}
