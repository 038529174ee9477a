// Writes a ruler that has a column for each time of some data.
part of timeline

// A wider gap between two labels becomes a break.
const max_spaces = 10

// What comes between a label and the one before it. `skip` is a break.
type Gap = spaces(Size) | skip

// A time either gets a label, or just a column that's counted on from the label before.
type Entry = labeled(Gap, Text) | unlabeled(Size)

// `column` is that of the label's first character, and `end` is the one after its last.
data Label<T: Time> { at: T, text: Text, column: Int, end: Int }

// A ruler as far as it has been written. `width` counts its columns, and is past the end of `text`
// if the latest time has no label.
data LabelLine<T: Time> { text: Text = "", width: Int = 0, last: Label<T>? = none }

// Gives a column to each of the items' times that's on the grid.
fn Grid.ruler_for<T: Time, V: Copy + Owned>(self, items: [Item<T, V>]) -> Ruler<T>
    fails FitProblem<T> {
  claim if succeeds {
    every at: T {
      if uses_time(items, at) and @has(at) { result.has_column(at) }
    }
  }

  times = times_of(items).filter(at => @has(at))
  line = @write_labels(times)

  // The columns get their times from the text, so a drawing can't disagree with its own ruler.
  ruler = read_ruler<T>(read_line(1, "{@step.text} |{line.text}"), line.width) catch error {
    panic("a fitted ruler has to read back, but {error}")
  }

  if not times.all(at => ruler.has_column_for(at)) {
    panic("a fitted ruler has to have a column for each time")
  }

  ruler
}

// The times are in order, once each.
fn Grid.write_labels<T: Time>(self, times: [T]) -> LabelLine<T> fails FitProblem<T> {
  var line = LabelLine<T> {}, unwritten = List<T>()
  for at in times {
    match take @entry_for(at, line.last) {
      :unlabeled(column) => line.width = max(line.width, column + 1)
      :labeled(gap, text) => if is_label_of(text, at, line.last?.at) {
        line.add(gap, text, at)
      } else {
        unwritten.push(at)
      }
    }
  }

  if not unwritten.is_empty() { fail :bad_labels(unwritten) }
  line
}

fn Grid.entry_for<T: Time>(self, at: T, previous: Label<T>?) -> Entry {
  before = previous else return :labeled(:spaces(0), at.ruler_label(none))
  column = before.column + (i128(at.to_ticks()) - before.at.to_ticks()) / @step.ticks
  spaces = column - before.end
  if spaces > max_spaces { return :labeled(:skip, at.ruler_label(before.at)) }

  // A label here would touch or overlap the one before.
  if spaces < 1 { return :unlabeled(Size(column)) }

  // Or it would look like part of that one.
  text = at.ruler_label_without_break(before.at)
  if spaces == 1 and T.problem_with_pair(before.text, text) is not none {
    return :unlabeled(Size(column))
  }

  :labeled(:spaces(Size(spaces)), text)
}

fn LabelLine.add(edit self, gap: Gap, take text: Text, at: T) {
  end = @last?.end else 0
  between = match gap {
    :spaces(count) => " ".repeat(count)
    // The `~` comes after a space, and after the column of every time so far.
    :skip => " ".repeat(max(@width - end, 1)) + "~ "
  }

  column = end + between.size
  @text.add(between)
  @text.add(text)
  @width = column + text.char_count()
  @last = Label { at, text, column, end: @width }
}

// Whether a ruler would read all of this text as one label, and as this time.
fn is_label_of<T: Time>(label: Str, at: T, previous: T?) -> Bool {
  cells = label.char_list()
  is_one_word = not cells.is_empty()
    and cells.all(char => is_one_column(char) and not ends_label(char) and char != '#')
  if not is_one_word { return false }
  found = read_label_at<T>(cells, 0, previous) catch _ { return false }
  found == at
}
