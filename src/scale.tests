// 10, 15, 20, a break of two columns, 100, 105.
fn broken_scale() -> Scale {
  Scale.new([:label(10), :blank, :label(20), :skip, :blank, :label(100), :blank], 5)
}

test "columns count on from each label, and a break has no times" {
  scale = broken_scale()
  expect List.filled_by(9, at => scale.tick_at(at - 1))
    == [none, 10, 15, 20, none, none, 100, 105, none]
}

test "a tick that has no column is placed among those that do" {
  scale = broken_scale()
  expect scale.locate(9) == :before_start
  expect scale.locate(20) == :on(2)
  expect scale.locate(17) == :between(15, 20)
  expect scale.locate(25) == :in_break(20, 100)
  expect scale.locate(100) == :on(5)
  expect scale.locate(106) == :after_end
}

test "a label that's off the scale is refused" {
  expect Scale.new([:label(0), :blank, :label(each(9, 11, 0, -10))], 5) fails Contradiction {
    column: 2,
    kind: :off_scale(10),
  }
}

test "a break can't go back, or stand still" {
  expect Scale.new([:label(0), :blank, :skip, :label(each(5, 3, -1))], 5) fails Contradiction {
    column: 3,
    kind: :not_later(5),
  }
}

test "a ruler can run past the largest Int" {
  most = Int.max_value()
  scale = Scale.new([:label(most), :blank], most)
  expect scale.tick_at(1) == i128(most) * 2 and scale.locate(most) == :on(0)
}
