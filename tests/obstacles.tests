// What `draw` says of lanes and items that it can't draw.
import timeline { DrawError, Event, Hold, Interval, Lane, Legend, Obstacle }
import ./helpers { event, parse }

fn obstacles_in(lanes: [Lane<Int, Text>]) -> List<Obstacle<Int>> {
  diagram = timeline.parse<Int, Text>("5 | 0 10 ~ 100", Legend([('a', "ant"), ('A', "ant")]))
  _ = diagram.draw(lanes) catch error { return error.obstacles }
  []
}

fn ant(at: Int) -> Event<Int, Text> { Event { at, value: "ant" } }

test "nothing is drawn if any time has no column" {
  lanes = [Lane { name: "x", events: [event(4, :amber), event(3, :blue), event(99, :blue)] }]
  expect parse<Int>("| 0 4").draw(lanes) fails error and error.times() == [3, 99]
}

test "every time that has no column is named, with where it falls" {
  obstacles = obstacles_in([
    Lane { name: "x", events: [ant(7), ant(10), ant(50), ant(-5), ant(115)] },
    Lane { name: "y", intervals: [Interval { start: :open(1), end: :closed(7), value: "ant" }] },
  ])
  error = DrawError { obstacles }
  expect error.times() == [-5, 1, 7, 50, 115]
  expect "{error}" == """
    x: can't draw ant at 7: 7 falls between the columns at 5 and 10
    x: can't draw ant at 50: 50 falls in the break between 20 and 100
    x: can't draw ant at -5: -5 is off the ruler
    x: can't draw ant at 115: 115 is off the ruler
    y: can't draw ant over (1, 7]: 1 falls between the columns at 0 and 5
    y: can't draw ant over (1, 7]: 7 falls between the columns at 5 and 10
    """
}

test "a value with no letter, and a stretch with no length, are named" {
  lane = Lane<Int, Text> {
    name: "x",
    intervals: [Interval { start: :closed(5), end: :closed(each(5, 0)), value: "ant" }],
    holds: [Hold { from: 0, until: none, value: "bee" }],
  }

  obstacles = obstacles_in([lane])
  expect obstacles.map(obstacle => obstacle.problem) == [:no_length, :no_letter]
  expect obstacles[1].item == "bee held over [0, ...)"
}

test "a lane's name has to read back" {
  name = each("", " x", "a|b", "a=b", "#1", "x [a]", "[a]", "a\nb")
  expect obstacles_in([Lane { name }]).map(each => each.problem) == [:bad_name]
  expect obstacles_in([Lane { name: "x" }, Lane { name: "x" }]).map(each => each.problem)
    == [:repeated_name]
}

test "a bad name doesn't hide its lane's times" {
  expect DrawError { obstacles: obstacles_in([Lane { name: "", events: [ant(7)] }]) }.times() == [7]
}
