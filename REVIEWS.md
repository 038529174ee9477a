# Reviews

## 2027-01-09, at 18acebf
One small bug: a good diagram is refused. I saw no wrong time, wrong verdict or unintended panic.

### Bug: a comment is refused if the space before its `#` isn't ASCII
Call `parse<Int, Text>` with `a` for A and `b` for B, on each of these:

1. `"1 | 0\n\u{3000}# note\nx | a--b"`, whose comment is indented with a full-width space.
2. `"1 | 0\nx | a--b\u{3000}# note"`.

**The right answer** is the lane `x`, with A at 0 and B at 3. README.md says that a comment begins with a `#` that has white space on each side, and NOTES.md says that this "can be any of Unicode's, such as a tab or a full-width space". Both are read that way with a tab, or with the full-width space after the `#`.

**What it did.** It refused the first with ``line 2, column 1: this line needs a `|` or a `=` after its name``, though that line is just a comment. It refused the second with `line 2, column 9: U+3000 isn't one column wide`. Every other non-ASCII space is refused there too, such as a no-break one, and so is one before a comment on the ruler. tests/comments.tests allows the second refusal, so that one may be meant, and then NOTES.md is wrong.

### For the owner to decide
- **The ticket's own night shift is refused at a step of `30m` or `1h`.** `1h | 2027-03-01T22:00 ~ 06:00` gives "this label has to be later than every column to its left", since the columns under the first label already run past 06:00. It's accepted at `15m`. NOTES.md gives the rule, but README.md doesn't, and the message doesn't say what time those columns reach.
- **A slip in a clock time can now be read as the next day.** `1m | 2027-03-01T09:00 ~ 1:00`, meant as 1 pm, is 01:00 on March 2. With no step, `| 2027-03-01T09:00    08:00` has a step of 69 minutes. Both follow the ticket.
- **"The first difference" isn't always the earliest.** Draw A at 0, 4, … 1196, and give a result that adds B at 1 and lacks the last A. The narrowed report says "This is the first difference" of `missing A at 1196`, and is cut off before it lists the B.
- **A lane named `# of jobs` is a comment.** `1         | 0` above `# of jobs | a--b` has no lanes, so an empty result passes. That follows the rule for comments, but README.md only warns of a `#` among marks.
- **A refitted picture has no limit on its size.** A month's rota for 400 people is 294 KB. With each time up to ten minutes late, `compare` returned 436 MB, in 1.6 s. That grows with the square of the number of people.
- **A shift can't end at midnight in `TimeOfDay`.** `30m | 23:00` above `x   | [a)` is refused, as NOTES.md says.

The limits that the owner has already accepted are as README.md gives them: `a  #  b`, `123456789`, and a caller's type whose later times have fewer ticks.

### What I tried
- 60,000 generated sets of `Moment` lanes, around midnights, a year's end, a leap day and 1970, with many ties. Each that had a time was fitted, read back, checked in reverse order and compared with other data. Every verdict was right, and both sides of every picture read back, 58,000 of them refitted.
- Every character up to U+20000 in seven shapes of lane name, emoji included, drawn beside a margin's letter.
- Malformed and too-fine labels, the ends of each type of time, CR LF, a byte order mark, a second ruler, and a NaN.
- What the test runner prints for long, wide and non-ASCII failures.
- Fitting up to 200,000 events that were in order, reversed or tied. The time grew in proportion, to under 0.3 s.
- README.md's example from another package, and the demo.

## 2027-01-09, at 5856572
A second look at the same code. I found no new bug, and the one above is still open.

### For the owner to decide
`a` is A and `b` is B.

- **A date and a time with a space between them can be read as two labels, with no warning.** In `Moment`, `  | 2027-03-01 22:00` above `x | [a------)` is accepted with a step of two hours, and gives A from midnight to 16:00. With no step, that happens for 8 of the day's 96 quarter hours, and the rest are refused. `1h | 2027-03-01 11:00` also starts at midnight. It follows the notation, and `fit` writes that very ruler, but README.md doesn't warn of it.
- **A runaway result can keep a small test from reporting any difference.** This follows from the picture's unlimited size, above. In `Duration`, draw `1ms | 0` above `clk = a=b=a=b=-`, and give `assert_matches` a held value every 2 ms, none of which ends. With 10,000 of them, `stet test` takes 17 s and 785 MB to print its 2,000 bytes. With 20,000, it uses 2.3 GB, reaches the runner's limit on steps, and ends as INCONCLUSIVE with no picture. If the 20,000 do end, it takes a second.
- **Commenting out a lane's first row gives its other rows to the lane above.** Under `1 | 0`, the lines `x | a`, `# y | b` and `  | -a` give `x` an A at 0 and at 1. That follows the rules for comments and for rows with no name.
- **A mismatch can have no carets.** Draw A over [0, 4) and [2, 6), and give A over [0, 6) and [2, 4), as a scheduler would if it finished its jobs in the wrong order. The check fails and lists all four, but no `^` is drawn, since each column has the same ends on both sides.
- **`assert_matches` prints no picture in a program from `stet build`.** Its panic just says `"{mismatch}" (only a test or --dev prints the values)`. It's meant for tests, and `check` does give the picture there.

### What I tried
- 100,000 pairs of generated diagrams under different rulers, in `Int`, `Duration`, `TimeOfDay`, `Date` and a type of my own that has no times at weekends. They had every kind of item, arrows, breaks, margin letters and wide names. Each pair's first diagram was drawn, fitted and compared with the second, and 33,000 pictures were refitted. Every verdict and every "missing" or "unexpected" line agreed with a plain model, and both sides of every picture read back.
- The package in another program, with legends of floats, Bools, variants, tuples and records. It built, ran and was released, and `stet prove deps` passed.
- About 45 diagrams and comparisons written by hand, most with slips that a user might make, such as nested brackets, a stray `>`, digits as letters, a divider line and an input that isn't a lane.
- 200,000 results against a diagram of two lines, 200,000 touching intervals, and 20,000 inputs. Each took under half a second in a built program.
