import timeline { Event, Lane, Legend, Time }

// A position in music of four beats to the bar, written as 2.3. Both count from 1.
data Beat { bar: Int, beat: Int }

Beat is Time {
  fn to_ticks(self) -> Int { (@bar - 1) * 4 + @beat - 1 }

  fn from_ticks(ticks: Int) -> Beat? {
    Beat { bar: ticks.floor_div(4) + 1, beat: ticks.floor_mod(4) + 1 }
  }

  fn read_step(step: Str) -> Int? { step.to_int() }
  fn label(self) -> Text { "{@bar}.{@beat}" }
  fn read_label(label: Str, _previous: Beat?) -> Beat? {
    (bar, beat) = label.cut('.')
    found = Beat { bar: try bar.to_int(), beat: try (try beat).to_int() }
    if 1 <= found.bar <= 9999 and 1 <= found.beat <= 4 { found } else { none }
  }
}

test "a ruler can be labeled in the caller's own type" {
  diagram = timeline.parse<Beat, Text>(
    """
           | 1.1 3.1
      drum | x--x-x-
      """,
    Legend([('x', "hit")]),
  )
  expect diagram.lane("drum").events.map(event => event.at.label()) == ["1.1", "2.3", "3.3"]

  offbeat = Lane {
    name: "drum",
    events: [Event<Beat, Text> { at: Beat { bar: 2, beat: 2 }, value: "hit" }],
  }

  expect diagram.compare([offbeat]).contains("2.2 falls between the columns at 2.1 and 2.3")
}
