// Writes a ruler that has a column for each time of some data.
part of timeline

// A wider gap between two labels becomes a break.
const max_spaces = 10

// `column` is that of the label's first character, and `end` is the one after its last.
data Label<T: Time> { at: T, text: Text, column: Int, end: Int }

// Gives a column to each of the items' times that's on the grid.
fn Grid.ruler_for<T: Time, V: Copy + Owned>(self, items: [Item<T, V>]) -> Ruler<T>
    fails FitProblem<T> {
  claim if succeeds {
    every at: T {
      if uses_time(items, at) and @has(at) { result.has_column(at) }
    }
  }

  times = times_of(items).filter(at => @has(at))
  (labels_text, width) = @write_labels(times)

  // The columns get their times from the text, so a drawing can't disagree with its own ruler.
  ruler = read_ruler<T>(read_line(1, "{@step.text} |{labels_text}"), width) catch error {
    panic("a fitted ruler has to read back, but {error}")
  }

  if not times.all(at => ruler.shows(at)) {
    panic("a fitted ruler has to have a column for each time")
  }

  ruler
}

fn Ruler.shows(self, at: T) -> Bool {
  claim result == @has_column(at)

  @scale.locate(at.to_ticks()) is :on(_)
}

// Returns the labels, and how many columns the ruler has. The times are in order, once each.
fn Grid.write_labels<T: Time>(self, times: [T]) -> (Text, Int) fails FitProblem<T> {
  var text = "", width = 0, previous: Label<T>? = none, unwritten = List<T>()
  for at in times {
    var gap = ""
    if previous is some(before) {
      column = before.column + (i128(at.to_ticks()) - before.at.to_ticks()) / @step.ticks

      // The time is under that label or the space after it, which has a time even before a break.
      if column <= before.end {
        width = max(width, Int(column) + 1)
        continue
      }

      spaces = column - before.end
      gap = if spaces > max_spaces {
        // The break begins after every time so far, including one that has no label.
        " ".repeat(max(width - before.end, 1)) + "~ "
      } else {
        " ".repeat(Int(spaces))
      }
    }

    label = if previous is some(before) and not gap.has('~') {
      at.ruler_label_without_break(before.at)
    } else {
      at.ruler_label(previous?.at)
    }

    // The label would look like part of the one before, so the time only gets its column.
    if previous is some(before)
        and gap == " "
        and T.problem_with_pair(before.text, label) is not none {
      width = before.end + 2
      continue
    }

    if not is_label_of(label, at, previous?.at) {
      unwritten.push(at)
      continue
    }

    start = (previous?.end else 0) + gap.size
    width = start + label.char_count()
    previous = Label { at, text: label, column: start, end: width }
    text.add(gap + label)
  }

  if not unwritten.is_empty() { fail :bad_labels(unwritten) }
  (text, width)
}

// Whether a ruler would read all of this text as one label, and as this time.
fn is_label_of<T: Time>(label: Str, at: T, previous: T?) -> Bool {
  cells = label.char_list()
  is_one_word = not cells.is_empty()
    and cells.all(char => is_one_column(char) and not ends_label(char) and char != '#')
  if not is_one_word { return false }
  found = read_label_at<T>(cells, 0, previous) catch _ { return false }
  found == at
}

// Lists obstacles as `draw` does, but with no ruler. `problem_at` says why a time has no column.
fn Legend.obstacles_in<V: Equal + Copy + Owned + Shown, T: Time>(
  self,
  lanes: [Lane<T, V>],
  problem_at: fn(T) -> DrawProblem<T>?,
) -> List<Obstacle<T>> {
  var obstacles = List<TimedObstacle<T>>(), names = Set<Text>()
  for lane in lanes {
    _ = admit_name(lane.name, edit names, edit obstacles)
    for item in lane.items() {
      for problem in item.times().filter_map(at => problem_at(at)) + @problems_with(item) {
        obstacles.push(item.obstacle(lane.name, problem))
      }
    }
  }

  obstacles.map(each => each.obstacle)
}

// What would keep the item from being drawn under any ruler.
fn Legend.problems_with<V: Equal + Copy + Owned, T: Time>(
  self,
  item: Item<T, V>,
) -> List<DrawProblem<T>> {
  var problems = List<DrawProblem<T>>()
  if @letter_of(item.value) is none { problems.push(:no_letter) }
  if item.lacks_length() { problems.push(:no_length) }
  problems
}
