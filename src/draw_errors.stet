// Why data can't be drawn exactly.
part of timeline

// Has every obstacle, and not just the first.
pub data DrawError<T: Time> { obstacles: List<Obstacle<T>> }

// `item` describes what couldn't be drawn, as in "alarm at 09:07".
pub data Obstacle<T: Time> { lane: Text, item: Text, problem: DrawProblem<T> }

pub type DrawProblem<T: Time> =
  // These two hold the time, and then the times of the columns on either side of it.
  | between_columns(T, T, T)
  | in_break(T, T, T)
  | off_ruler(T)
  | no_letter
  | no_length
  | bad_name
  | repeated_name

// Lists the times that have no column, in order and once each.
pub fn DrawError.times(self) -> List<T> {
  claim every at: T {
    result.has(at) == names_time(@obstacles.map(each => each.problem), at)
  }

  var times = @obstacles.filter_map(obstacle => obstacle.problem.time())
  times.sort_by(at => at.to_ticks())
  times.dedup()
  times
}

fn DrawProblem.time(self) -> T? {
  match self {
    :between_columns(at, _, _) | :in_break(at, _, _) | :off_ruler(at) => at
    :no_letter | :no_length | :bad_name | :repeated_name => none
  }
}

DrawError<T: Time> is Shown {
  fn text(self) -> Text { @obstacles.map(obstacle => "{obstacle}").join("\n") }
}

Obstacle<T: Time> is Shown {
  fn text(self) -> Text { "{@lane}: can't draw {@item}: {@problem}" }
}

DrawProblem<T: Time> is Shown {
  fn text(self) -> Text {
    match self {
      :between_columns(at, left, right) =>
        "{at.label()} falls between the columns at {left.label()} and {right.label()}"
      :in_break(at, left, right) =>
        "{at.label()} falls in the break between {left.label()} and {right.label()}"
      :off_ruler(at) => "{at.label()} is off the ruler"
      :no_letter => "its value has no letter in the legend"
      :no_length => "it doesn't end after it starts"
      :bad_name => "its name wouldn't read back from a margin"
      :repeated_name => "an earlier lane has the same name"
    }
  }
}
