// Changes a diagram's own lanes in generated ways, and checks the verdict against a plain model.
import timeline { Lane, Legend, Mismatch }
import ./helpers { Color, hold, interval }
import ./sketches { Sketch, Sketches, lane_at }

const ruler = "2 | 0 4 ~ 21"
const column_times = [0, 2, 4, 6, 21, 23]

// These add one that's off each end, one between columns and one in the break.
const all_times = [-2, 0, 2, 3, 4, 6, 10, 21, 23, 25]

// The diagram has the first two. The last can't be drawn.
const names: List<Text> = ["x", "y", "z", "a|b"]

type Which = Int where 0 <= it < 4
type Changes = List<Change> where it.size <= 3

type Change =
  | add(Which, Sketch)
  | add_backward(Which, Bool)
  | repeat_items(Which)
  | drop_item(Which)
  | reverse_items(Which)
  | add_lane(Which)
  | drop_lane(Which)
  | rename(Which, Which)
  | reverse_lanes

fn apply(edit lanes: List<Lane<Int, Color>>, change: Change) {
  match change {
    :add(which, sketch) => if edit lanes.get(which) is some(lane) {
      extra = lane_at(all_times, "", [sketch])
      lane.events += extra.events
      lane.intervals += extra.intervals
      lane.holds += extra.holds
    }
    :add_backward(which, is_hold) => if edit lanes.get(which) is some(lane) {
      if is_hold {
        lane.holds.push(hold(2, 2, :amber))
      } else {
        lane.intervals.push(interval(:closed(4), :open(2), :amber))
      }
    }
    :repeat_items(which) => if edit lanes.get(which) is some(lane) {
      lane.events = lane.events + lane.events
      lane.holds = lane.holds + lane.holds
    }
    :drop_item(which) => if edit lanes.get(which) is some(lane) {
      if lane.holds.pop() is none and lane.intervals.pop() is none { _ = lane.events.pop() }
    }
    :reverse_items(which) => if edit lanes.get(which) is some(lane) {
      lane.events.reverse()
      lane.intervals.reverse()
      lane.holds.reverse()
    }
    :add_lane(name) => lanes.push(Lane { name: names[name] })
    :drop_lane(which) => if which < lanes.size { _ = lanes.remove(which) }
    :rename(which, name) => if edit lanes.get(which) is some(lane) { lane.name = names[name] }
    :reverse_lanes => lanes.reverse()
  }
}

// One line for each item of the lanes with this name, in no order that depends on theirs.
fn contents(lanes: [Lane<Int, Color>], name: Str) -> List<Text> {
  lanes
    .filter(lane => lane.name == name)
    .flat_map(
      lane => lane.events.map(each => "event {each}")
        + lane.intervals.map(each => "interval {each}")
        + lane.holds.map(
          each => "hold {each.from} {each.until.map(at => "{at}") else ""} {each.value}"
        )
    )
    .sorted()
}

fn should_pass(drawn: [Lane<Int, Color>], actual: [Lane<Int, Color>], inputs: [Str]) -> Bool {
  names.all(name => match actual.count(lane => lane.name == name) {
    0 => inputs.has(name) or contents(drawn, name).is_empty()
    1 => name != "a|b" and contents(drawn, name) == contents(actual, name)
    else => false
  })
}

test "a check passes just when the results are what was drawn" (
  x: Sketches,
  y: Sketches,
  changes: Changes,
  input: Which,
) {
  // Crimson has no letter, so only a change can bring it in.
  legend = Legend<Color>.new([('a', :amber), ('b', :blue)])
  drawn = [("x", x), ("y", y)].map(
    ((name, sketches)) => lane_at(
      column_times,
      name,
      sketches.filter(each => each.color is not :crimson),
    )
  )

  diagram =
    timeline.parse<Int, Color>(timeline.parse<Int, Color>(ruler, legend).draw(drawn), legend)
  var actual = copy drawn
  for change in changes { apply(edit actual, change) }
  inputs = [names[input][..]]
  if should_pass(drawn, actual, inputs) {
    expect diagram.check(actual, inputs) succeeds
  } else {
    expect diagram.check(actual, inputs) fails Mismatch { .. }
  }
}
