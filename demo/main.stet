// Checks a small scheduler against a drawing of what it should do. The drawing has both its input
// and the result that's expected.
import time { TimeOfDay }
import timeline { Event, Hold, Interval, Lane, Legend }

table Meeting | length: Duration {
  standup     | 30m
  review      | 1h
  interview   | 45m
}

const day = """
  15m      | 09:00   11:00 ~ 16:00   18:00
  requests | sr------i-----~~-r-----------
  room     | [s|r--)-[i-)--~~-[r--)-------
  sign     = s=r===--i==---~~-r===--------
  """

// Gives out one room, first come, first served, and shows each meeting on the sign by its door.
// The room stays empty for `gap` after each meeting.
fn schedule(
  requests: [Event<TimeOfDay, Meeting>],
  gap: Duration,
) -> List<Lane<TimeOfDay, Meeting>> {
  var room = Lane<TimeOfDay, Meeting> { name: "room" }
  var sign = Lane<TimeOfDay, Meeting> { name: "sign" }
  var free_at: TimeOfDay? = none
  for Event { at, value } in requests {
    start = if free_at is some(free) and free > at { free } else { at }
    end = start.plus(value.length)
    room.intervals.push(Interval { start: :closed(start), end: :open(end), value })
    sign.holds.push(Hold { from: start, until: end, value })
    free_at = end.plus(gap)
  }

  [room, sign]
}

fn main() {
  legend = Legend<Meeting>.new([('s', :standup), ('r', :review), ('i', :interview)])
  diagram = timeline.parse<TimeOfDay, Meeting>(day, legend)
  requests = diagram.lane("requests").events

  results = schedule(requests, 0m)
  diagram.check(results, inputs: ["requests"])
  Console.print("With no gap between meetings, the results match:\n\n{diagram.draw(results)}")

  late = diagram.compare(schedule(requests, 15m), inputs: ["requests"])
  Console.print("With a gap of 15 minutes, the review is late:\n\n{late}")

  between = schedule(requests, 10m)
  _ = diagram.draw(between) catch error {
    Console.print("With a gap of 10 minutes, they can't be drawn:\n\n{error}")
  }

  Console.print("\nBut a ruler can be fitted to them:\n\n{timeline.fit(between, legend)}")
}
