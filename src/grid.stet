// Chooses the step of a fitted ruler.
part of timeline

// The times that a fitted ruler can give columns to, which are whole steps from the earliest.
data Grid { earliest: Int, step: WrittenStep }
data WrittenStep { text: Text, ticks: Step }

// Takes the largest round step that suits the items, or else the smallest.
fn choose_grid<T: Time, V: Copy + Owned>(
  items: [Item<T, V>],
  at_most: Int = Int.max_value(),
) -> Grid fails FitProblem<T> {
  claim if succeeds { result.step.ticks <= at_most }

  ticks = ticks_in(items)
  (some(earliest), some(latest)) = (ticks.min(), ticks.max()) else fail :no_time
  grids = round_steps_for<T>(i128(latest) - earliest)
    .filter(step => step.ticks <= at_most)
    .map(step => Grid { earliest, step })
  grids.filter(grid => items.all(item => grid.suits(item))).max_by(grid => grid.step.ticks)
    else grids.min_by(grid => grid.step.ticks)
    else fail :no_round_step
}

fn given_grid<T: Time, V: Copy + Owned>(items: [Item<T, V>], text: Str) -> Grid
    fails FitProblem<T> {
  step = margin_step<T>(text) else fail :bad_step(text)
  Grid { earliest: ticks_in(items).min() else fail :no_time, step: shortened<T>(step) }
}

// Writes a step such as 1.5s or +5 in the short way, if the type reads that as the same step.
fn shortened<T: Time>(step: WrittenStep) -> WrittenStep {
  text = step.text.to_int().map(number => "{number}")
    else labels.read_length(step.text).map(micros => labels.write_length(micros))
    else return step
  if T.read_step(text) == step.ticks { WrittenStep { ..step, text } } else { step }
}

fn ticks_in<T: Time, V: Copy + Owned>(items: [Item<T, V>]) -> List<Int> {
  items.flat_map(item => item.times()).map(at => ticks_of(at))
}

// Reads the type's smallest round step, and the others that are no longer than `span`. It stops
// there, since a caller's `read_step` might overflow on one that's far larger than their times.
fn round_steps_for<T: Time>(span: i128) -> List<WrittenStep> {
  var steps = List<WrittenStep>()
  for text in T.round_steps() {
    step = margin_step<T>(text) else continue
    if step.ticks > span and not steps.is_empty() { break }
    steps.push(step)
  }

  steps
}

// Reads a step just as it would be read from a ruler's margin.
fn margin_step<T: Time>(text: Str) -> WrittenStep? {
  if not is_margin_text(text) { return none }
  margin = trim_margin(text)
  WrittenStep { text: margin, ticks: try Step.of(try T.read_step(margin)) }
}

// Whether the item's times are on the grid, with a column between an interval's ends for its
// letter.
fn Grid.suits<T: Time, V: Copy + Owned>(self, item: Item<T, V>) -> Bool {
  (start, end) = (item.start.time(), item.end.time())
  if start is some(at) and not @has(at) { return false }
  if end is some(at) and not @has(at) { return false }
  (:interval, some(first), some(last)) = (item.kind, start, end) else return true
  i128(last.to_ticks()) - first.to_ticks() > @step.ticks
}

fn Grid.has<T: Time>(self, at: T) -> Bool { (i128(at.to_ticks()) - @earliest) % @step.ticks == 0 }

// Says why a time isn't on the grid, in the words that a ruler would use.
fn Grid.problem_at<T: Time>(self, at: T) -> DrawProblem<T>? {
  if @has(at) { return none }
  left = at.to_ticks() - (i128(at.to_ticks()) - @earliest) % @step.ticks
  (some(before), some(after)) =
    (time_of<T>(left), time_of<T>(left + @step.ticks)) else return :off_ruler(at)
  :between_columns(at, before, after)
}
