# timeline
This Stet package is for testing calendars, schedulers and signals, whose data is easier to read as a picture than as a list of times. You draw your input and the result that you expect as lanes of text under a ruler. The package reads the drawing as typed events, intervals and held values with exact times. If your code's result differs, the package draws it beneath your drawing and points at the differences.

## Testing a result against a diagram
Add the package to your project with `stet add PATH/TO/THIS/FOLDER drawn/timeline`. Then put this in a .tests file, and run `stet test`.

```stet
import time { TimeOfDay }
import drawn/timeline { Event, Interval, Lane, Legend }

type Meeting = standup | review

// The code under test, which books half an hour for each request.
fn book(requests: [Event<TimeOfDay, Meeting>]) -> List<Interval<TimeOfDay, Meeting>> {
  requests.map(it => Interval { start: :closed(it.at), end: :open(it.at.plus(30m)), value: it.value })
}

test "each request gets half an hour" {
  legend = Legend<Meeting>.new([('s', :standup), ('r', :review)])
  diagram = timeline.parse<TimeOfDay, Meeting>("""
    10m      | 09:00 10:00 ~ 16:00
    requests | s--r--------~~-r---
    room     | [s-|r-)-----~~-[r-)
    """, legend)

  room = Lane { name: "room", intervals: book(diagram.lane("requests").events) }
  expect diagram.assert_matches([room], inputs: ["requests"]) succeeds
}
```

The diagram's first line is the ruler, on which each column is 10 minutes and the `~` skips to 16:00. The legend says what each letter stands for. The test gives the `requests` lane to `book`, and compares the answer with the `room` lane. It names `requests` as an input, so the result doesn't have to include that lane.

If `book` gave 20 minutes instead, the test would fail with this picture:

```text
10m      | 09:00 10:00 ~ 16:00
# expected
requests | s--r--------~~-r---
room     | [s-|r-)-----~~-[r-)
# actual
room     | [s)[r)------~~-[r)-
#            ^^ ^^          ^^
# room: missing standup over [09:00, 09:30)
# room: missing review over [09:30, 10:00)
# room: missing review over [16:10, 16:40)
# room: unexpected standup over [09:00, 09:20)
# room: unexpected review over [09:30, 09:50)
# room: unexpected review over [16:10, 16:30)
```

The carets point at each start or end that only one side has, and the lines below list the items that differ. A comparison ignores the order of lanes and of items. A lane that you leave out of the result counts as empty, unless it's named in `inputs`.

For a longer example, demo/main.stet is a whole program, and demo/expected.txt is what it prints.

## Writing a diagram
Each line has a margin, then a `|` or a `=`, and then one character for each column. Those separators have to line up. Tabs are refused, and so are wide characters outside the margin.

**The ruler** is the first line. A label gives its time to the column of its first character, and each column is one step after the last. Write the step in the margin, or leave it out if two labels show it. A `~` begins a break, and the columns from there to the next label have no time. The step is the same after a break. The ruler reaches as far right as the longest line, not counting a `>` at its end.

| Type of time | Labels | Steps |
|-|-|-|
| `Int` | `0`, `-5` | `1`, `10` |
| `Duration` | `0`, `250ms`, `1h30m`, `-1.5s` | The same, in `w`, `d`, `h`, `m`, `s`, `ms` and `us` |
| `time.TimeOfDay` | `9:30`, `09:30:15.25` | `15m`, `250ms` |
| `time.Date` | `2027-03-01` | `1d`, `2w` |
| `Moment`, in UTC | `2027-03-01T09:30`, `2027-03-01`, or just `09:30` after the first label | `15m`, `1d` |

For any other type, such as beats or nanoseconds, see [Your own type of time](#your-own-type-of-time).

**A lane** has its name in the margin. A row with no name continues the lane above, which is how to draw things that overlap. Its letters come from your legend. Any character that's one column wide and isn't notation can be one, such as `7`, `*` or `█`.

| Row | What it means |
|-|-|
| `bell  \| --a---b` | Each letter is an event. |
| `room  \| [a--)-(b--]` | These are intervals. A square bracket includes its column's time, and a round one leaves it out. The letter goes anywhere inside. |
| `room  \| [a--\|b--)` | One interval stops where the next starts, since `\|` is `)` and `[` in one column. |
| `room  \|<a--)--[b-->` | The first interval has no start, and the second has no end. |
| `cpu [a] \| [)--[)` | The margin's letter names each interval that has none. |
| `light = a===b==--c=>` | A row whose separator is `=` has held values. Each is held until the next letter or dash, or for good with `>`. |

**A comment** begins with a `#` that has white space, or the edge of the line, on each side. Any other `#` outside a comment is refused, so it can't be a letter or part of a name.

## The calls
| Call | What it does |
|-|-|
| `parse<T, V>(text, legend)` | It returns a Diagram, or fails with a ParseError that has a line and a column. The text may be just a ruler. |
| `diagram.lanes`, `diagram.lane(name)` | Each Lane has a `name`, and its `events`, `intervals` and `holds` in order of time. `lane` fails with NoSuchLane unless one has exactly that name. |
| `diagram.assert_matches(actual, inputs)` | It panics with a picture like the one above, unless the results match. Use this in a test, since the runner prints a panic more readably than a failure. |
| `diagram.check(actual, inputs)` | It fails with that picture, unless the results match. |
| `diagram.compare(actual, inputs)` | It returns the picture, whether or not they match. Whatever can't be drawn is listed below it. |
| `diagram.draw(lanes)` | It draws other data under the same ruler. If it can't do that exactly, it fails with a DrawError, whose `times()` are those between columns, in a break or off the ruler. |
| `fit(lanes, legend, step)` | It draws data under a ruler that's fitted to it, or fails with a FitError. |
| `diagram.time_at(column)` | It returns the time of a column, counted from 0 at the first label. |

You can leave out `inputs` and `step`. To draw or compare, the legend's values have to be printable (`Shown`).

If you have data and no diagram yet, `timeline.fit(lanes, legend)` writes one, which reads back as exactly those lanes:

```text
15m  | 09:00 10:30 ~ 16:00
req  | a-b---------~~b----
room | [a|b--)-----~~[b--)
```

If a result falls between your ruler's columns, in a break or off its end, a comparison is refitted. That means that both sides are drawn under a new ruler that has room for it:

```text
# refitted, since the diagram has no column for 09:35
5m   | 09:00 09:30       10:30
# expected
room | [a----|b----------)----
# actual
room | [a----)[b----------)---
#            ^^          ^^
# room: missing B over [09:30, 10:30)
# room: unexpected B over [09:35, 10:35)
```

## Limits
- A `#` that stands alone always begins a comment, so the row `a  #  b` has no `b`.
- A lane named `# of jobs` is a comment too. The diagram then has no such lane, so a result that lacks it passes.
- Commenting out a lane's first row gives its other rows to the lane above, since they have no name of their own.
- Intervals of one value that swap their ends differ with no carets, as [0, 4) and [2, 6) do from [0, 6) and [2, 4). The check still fails, and lists all four.
- `assert_matches` prints no picture in a built program, since only a test or a `--dev` build prints the values in a panic. `check` gives the picture anywhere.
- A refitted picture has at most 10,000,000 cells, but that limit doesn't apply under your own ruler. So a very wide ruler and a runaway result can make a huge picture.

## What's proved, and what's only tested
The proofs cover the five types of time above, with a legend of texts. Values of other types go through the same code. The proofs are about calls that return, so they don't rule out a panic. They take each character's width on the screen from the `unicode` package.

Each point below first says what's proved, and then names any part of that job that's only tested.

**Reading a ruler**
- Time increases to the right, across breaks too.
- Every label is the time of its column, and the columns after it go up by one step each, until a break. The step is the one in the margin, or else the one between two labels with no break. Turning the text of a label or a step into a time is only tested, and so is how far the ruler reaches past its last label.
- A ruler with no lanes is accepted exactly when its characters are allowed, its type of time can read its labels and refuses none of them, and they agree with that step. It's only tested that `Int` refuses a leading zero, that `Moment` refuses a clock time one space after a date, and that a good diagram with lanes is accepted.
- A `Moment` label that's just a clock time is on the date of the label before if it's later in the day, and otherwise on the next day. So it's after that label, by at most a day, and it can't be the first label. It's only tested that a clock time is told apart from a date, and that a label with a date stays on that date.

**Reading lanes**
- A line's characters are allowed exactly when it has a separator, no `#` outside its comment, nothing unsafe to print (such as a tab) in its margin, and only characters one column wide after that. Its comment and any Unicode white space at its end are dropped first, and a line with nothing left is skipped.
- Marks in the same column of the screen have the ruler's time for that column, in every lane.
- If a diagram is accepted, each lane has just the events, intervals and held values that its rows show. No line or mark is ignored, unless it's in a comment. Reading a name and a letter from a margin is only tested, and so is putting the items in order of time.
- A legend is accepted exactly when its letters are distinct, one column wide and not notation. It's only tested that each letter has the value that you gave it, and can be read and drawn wherever a letter can be.
- `lane(name)` returns the lane that has exactly that name. It fails only if there's none, and then gives the name.

**Drawing and comparing**
- `draw` fails exactly when a time has no column, a value has no letter, an item has no length, or a lane's name is bad or repeated. Its `times()` are all of the data's times that have no column, and no others. Which names are bad is only tested, and so is the order of `times()`.
- `check` passes exactly when both sides can be drawn under your ruler, and each lane has the same items on both, as many times each. Inputs that you left out don't count. So refitting never changes whether it passes. It's only tested that the diagram's own lanes can be drawn, and they can't if a value is a NaN.
- `assert_matches` only returns on such a match. It's only tested that it does return on one.
- A comparison is only refitted for a result that lacks nothing but a column, and the earliest such time is chosen as the reason. It's only tested that a comparison is refitted whenever it can be, unless it's too large, and that its cells are counted correctly.

**These are checked on every call:**
- `draw` and `fit` read their own drawings back, and panic if that isn't the data that you gave, in order of time.
- A refitted ruler is read back too, and the call panics unless it has a column for each time on both sides. Items and lanes that have another obstacle don't count.
- With a `Time` of your own, a call panics if `to_ticks` and `from_ticks` don't undo each other for a time that it meets. Nothing checks that a later time has more ticks, so that's up to you.

**The rest is only tested:**
- Nothing is proved about the text of a comparison. That includes its rows, its carets, the lines above and below it, what `assert_matches` prints, and which difference is the first.
- Nothing is proved about the words of an error or an obstacle.
- Nothing is proved about which step and labels a fitted or refitted ruler gets, when `fit` fails, or which times it names.
- It isn't proved that the checks above never panic with the five types of time.

The tests generate rulers in all five types of time, and read rows and draw generated data beneath them. They check verdicts and fitted rulers against plain models, read both sides back from refitted pictures, draw every pair of kinds of item, read every row of up to five columns, try every character that can be a letter, and run diagrams of about a megabyte. A script runs the first example above, and checks its picture.

## Fine points
### Labels
A label after a break has to be later than every column before the break, including those under the label before it and the spaces up to the `~`. So `10 | 100 ~ 130` is refused, since `100` and its space take four columns, which reach 130. The error gives that time, if the column has one. A night shift of `1h | 2027-03-01T22:00 ~ 06:00` is refused in the same way, since its columns reach 14:00 on March 2. Use a smaller step, such as `15m`, or leave out the break and the label, since the ruler already has a column for that time.

A `Moment` label that's just a clock time is on the date of the label before it, if it's later in the day than that label. Otherwise it's on the next day, with or without a break between them. So this is a night shift, from 22:00 on March 1 to 06:00 on March 2:

```text
1h  | 2027-03-01T14:00  08:00   16:00
ann | --------[a------)--------------
```

Join a date and its time with a `T`, as in `2027-03-01T11:00`. A `Moment` label that's just a clock time is refused if it's exactly one space after a label that's just a date, whatever the step, since `2027-03-01 11:00` would look like one time and be read as two.

A `TimeOfDay` ruler ends at midnight.

An `Int` label can't have a leading zero, as `05`, `-05` and `0123456789` do. But a run of digits is never a digit for each column, so `123456789` is one label, for one column.

### White space
Any Unicode white space just before a comment, or at the end of a line, is dropped, and a line of nothing else is blank. Among marks or labels, only the ordinary space is allowed.

### Long reports
The test runner only prints 2,000 bytes of a panic, so `assert_matches` narrows a longer picture to the first difference and its lane.

The first difference is the one whose item starts earliest, in any lane, whether it's missing, unexpected or can't be drawn. A lane whose name is bad or repeated comes before all of those, and then an interval that has no start. A tie goes to the one that the whole picture lists first.

### Fitting a ruler
**The step** is the largest round one that puts every time a whole number of steps from the earliest, and leaves a column for the letter inside each interval that has two ends. If none does, it's the type's smallest. For `Int`, a round step is 1 or 5 times a power of ten. For the others, it's any that the type can hold of 1, 5, 10, 50, 100 or 500 `us` or `ms`; 1, 5, 10, 15 or 30 `s` or `m`; and `1h`, `6h`, `1d` and `1w`. To give your own, round or not, write it as you would in a margin: `timeline.fit(lanes, legend, step: "20m")`.

**The labels** start at the earliest time. Each time gets one, unless it would touch or overlap the label before, or be a clock time that's one space after a date. A gap of more than ten spaces becomes a break. They're short, such as `1h30m`, or `12:00` for a `Moment`. That only has its date in the first label, at midnight, just after a break if the date has changed, or more than a day after the label before. The ruler ends with its last label or its last time, whichever reaches further.

**A FitError** has `obstacles`, as a DrawError does, and they include the times that fall between the columns of your step. Its `problem`, if it has one, is with the ruler: `:no_time` in the data, a `:bad_step`, `:no_round_step`, or `:bad_labels` that wouldn't read back, as for a `Moment` that needs its date after the year 9999. `times()` lists every time that it names.

### Refitting a comparison
A comparison is refitted when a result can't be drawn only because a time has no column. The whole picture then has a ruler that's fitted to both sides, inputs included, with a step that's no larger than yours.

Items and lanes that have any other obstacle are listed below it, and play no part in the fit. If no ruler can be fitted, the picture keeps yours, and lists each result that has no column. `draw` never refits.

The picture keeps your ruler in the same way if a refitted one would have more than 10,000,000 cells. That's the fitted ruler's columns, times the rows of lanes on both sides, not counting carets or comments. A failure that's narrowed to one lane counts only that lane's rows. `draw` and `fit` have no limit, and whether a comparison passes never depends on the size of its picture.

### Your own type of time
Give your type the trait `Time`. It has to have `to_ticks`, `from_ticks`, `read_label`, `read_step` and `label`. The other five members are optional, and tests/own_time.tests has an example of each.

| Optional member | When to write it |
|-|-|
| `problem_with_label` | Write it to refuse a label that was most likely meant as something else, as `Int` refuses `05`. It's asked before `read_label`, and returns the problem to report. |
| `problem_with_pair` | Write it if two labels with one space between them could look like one time. Such a pair is then refused, and a fitted ruler leaves out the second label. |
| `ruler_label` | Write it if a fitted ruler can't use what `label` writes. A ruler's label has to read back through `read_label`, and can't have a space, a `~`, a `#` or a wide character. |
| `ruler_label_without_break` | Write it if a label can be shorter when no break comes just before it. |
| `round_steps` | Write it to list the steps that fitting chooses among, smallest first. |

Without `round_steps`, a type whose `read_step` reads `1` is fitted with `Int`'s round steps. Any other is fitted with the lengths from `1us` to `1w`, passing over those that it refuses. If it reads none of them, you can still give a step to `fit`, but a comparison can only be refitted with a round one. If the smallest round step is more than one tick, times can fall between its columns. `fit` then names them, and a comparison isn't refitted.

## Finding your way in the code
The calls are in timeline.stet, and each file in src/ begins by saying what it's for.
- To read a diagram, lines.stet cuts up the text, ruler.stet gives the columns their times, and rows.stet reads the lanes.
- To draw, sifting.stet finds the obstacles, placing.stet turns each item into a mark, packing.stet shares the marks among rows, and painting.stet writes them.
- grid.stet and fitting.stet fit a ruler, and comparing.stet, refitting.stet and excerpts.stet make a comparison.

The claims are on `parse`, `lane`, `draw`, `fit` and `check` in timeline.stet, on `refit` in src/refitting.stet, on `read_lines` and `trim_line_end` in src/lines.stet, on `Legend.new` in src/legend.stet, on `Moment`'s `read_label` in src/times.stet, and in proved.stet. Their terms are defined beside them, and in src/ruler_meaning.stet, src/row_meaning.stet, src/drawable.stet, src/sameness.stet and src/refit_meaning.stet.

The tests are in tests/, by subject, or beside the private code that they call. Their shared helpers are in tests/helpers.tests. Run them with `stet test --scripts`, and the proofs with `stet prove`.
