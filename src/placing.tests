import time { TimeOfDay }

test "an item gets the columns of its times, and the first letter of its value" {
  diagram = parse<Int, Text>("5 | 0 10 ~ 100", Legend([('a', "ant"), ('A', "ant")]))
  lanes = [Lane<Int, Text> { name: "x", holds: [Hold { from: 5, until: 105, value: "ant" }] }]
  sifted = diagram.canvas().sift(lanes)
  expect sifted.rejects.is_empty()
  expect sifted.placed[0].marks
    == [Item<Int, Char> { kind: :hold, start: :closed(1), end: :open(8), value: 'a' }]
}

test "a time after the last column of the day is off the ruler" {
  late = TimeOfDay.of(23, 30, 0) else panic("it's a time")
  ruler = parse<TimeOfDay, Text>("1h | 22:00", Legend([])).ruler
  expect ruler.column_of(late) fails :off_ruler(_)
}
