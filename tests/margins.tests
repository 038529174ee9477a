import timeline { Lane }
import ./helpers { event, parse }

test "a row that's padded with full-width spaces continues its lane" {
  expect parse("1    | 0\n会議 | a-\n\u{3000}\u{3000} | -b").lanes
    == [Lane { name: "会議", events: [event(0, :amber), event(1, :blue)] }]
}
