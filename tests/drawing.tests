import timeline { Lane }
import ./helpers { Color, event, hold, interval, parse }

fn redraw(text: Str) -> Text {
  diagram = parse<Int>(text)
  diagram.draw(diagram.lanes)
}

test "a tidy diagram is drawn just as it was written" {
  text = """
    5     | 0   20 ~ 100
    bell  | a-b----~~--c-
    room  |<a)[b-|c~~-]--
          | -(a----~~---->
    light = -a=b--c~~====>
    会議  | -------~~----

    """
  expect redraw(text) == text
}

test "an untidy diagram is lined up and filled out" {
  expect redraw("  |0  3  # ruler\nx |[-a)\n  |    b") == "  | 0  3\nx | [a-)b\n"
}

test "items that overlap go on more rows, and ties stay in order" {
  lane = Lane<Int, Color> {
    name: "x",
    events: [event(6, :amber), event(1, :crimson), event(1, :blue)],
    intervals: [interval(:closed(0), :closed(3), :amber), interval(:closed(3), :open(5), :blue)],
    holds: [hold(0, 4, :amber), hold(2, 3, :blue)],
  }

  expect parse<Int>("| 0     6").draw([lane]) == """
      | 0     6
    x | [a-]--a
      | -c-[b)-
      | -b-----
      = a===---
      = --b----

    """
}

test "an interval that's too short for its letter has it in the margin" {
  lane = Lane<Int, Color> {
    name: "cpu",
    intervals: [(0, Color.amber), (1, :blue), (2, :amber), (3, :amber)].map(
      ((at, color)) => interval(:closed(at), :open(at + 1), color)
    ),
  }

  expect parse<Int>("| 0   4").draw([lane]) == """
            | 0   4
    cpu [a] | [)[|)
        [b] | -[)--

    """
}
