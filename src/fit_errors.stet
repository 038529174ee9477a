// Why a ruler can't be fitted to data.
part of timeline

// `problem` is what's wrong with the ruler, and `obstacles` are the lanes' own, as in a DrawError.
// There's at least one of them.
pub data FitError<T: Time> { problem: FitProblem<T>?, obstacles: List<Obstacle<T>> }

pub type FitProblem<T: Time> = no_time | bad_step(Text) | no_round_step | bad_labels(List<T>)

// Lists the times that have no column or whose labels wouldn't read back, in order and once each.
pub fn FitError.times(self) -> List<T> {
  var times = DrawError { obstacles: @obstacles }.times()
  if @problem is some(:bad_labels(unwritten)) { times.extend(unwritten) }
  times.sort_by(at => at.to_ticks())
  times
}

FitError<T: Time> is Shown {
  fn text(self) -> Text {
    var lines = @obstacles.map(obstacle => "{obstacle}")
    if @problem is some(problem) { lines.insert(0, "can't fit a ruler: {problem}") }
    lines.join("\n")
  }
}

FitProblem<T: Time> is Shown {
  fn text(self) -> Text {
    match self {
      :no_time => "the data has no time at all"
      :bad_step(step) => "{ParseProblem.bad_step(step)}"
      :no_round_step =>
        "this type of time reads none of its round steps, so it needs to be given one"
      :bad_labels(times) =>
        "no label would read back as {times.map(at => at.label()).join(", or ")}"
    }
  }
}
