# Reviews

## 2027-01-09, at 18acebf
One small bug: a good diagram is refused. I saw no wrong time, wrong verdict or unintended panic.

### Bug: a comment is refused if the space before its `#` isn't ASCII
Call `parse<Int, Text>` with `a` for A and `b` for B, on each of these:

1. `"1 | 0\n\u{3000}# note\nx | a--b"`, whose comment is indented with a full-width space.
2. `"1 | 0\nx | a--b\u{3000}# note"`.

**The right answer** is the lane `x`, with A at 0 and B at 3. README.md says that a comment begins with a `#` that has white space on each side, and NOTES.md says that this "can be any of Unicode's, such as a tab or a full-width space". Both are read that way with a tab, or with the full-width space after the `#`.

**What it did.** It refused the first with ``line 2, column 1: this line needs a `|` or a `=` after its name``, though that line is just a comment. It refused the second with `line 2, column 9: U+3000 isn't one column wide`. Every other non-ASCII space is refused there too, such as a no-break one, and so is one before a comment on the ruler. tests/comments.tests allows the second refusal, so that one may be meant, and then NOTES.md is wrong.

### For the owner to decide
- **The ticket's own night shift is refused at a step of `30m` or `1h`.** `1h | 2027-03-01T22:00 ~ 06:00` gives "this label has to be later than every column to its left", since the columns under the first label already run past 06:00. It's accepted at `15m`. NOTES.md gives the rule, but README.md doesn't, and the message doesn't say what time those columns reach.
- **A slip in a clock time can now be read as the next day.** `1m | 2027-03-01T09:00 ~ 1:00`, meant as 1 pm, is 01:00 on March 2. With no step, `| 2027-03-01T09:00    08:00` has a step of 69 minutes. Both follow the ticket.
- **"The first difference" isn't always the earliest.** Draw A at 0, 4, … 1196, and give a result that adds B at 1 and lacks the last A. The narrowed report says "This is the first difference" of `missing A at 1196`, and is cut off before it lists the B.
- **A lane named `# of jobs` is a comment.** `1         | 0` above `# of jobs | a--b` has no lanes, so an empty result passes. That follows the rule for comments, but README.md only warns of a `#` among marks.
- **A refitted picture has no limit on its size.** A month's rota for 400 people is 294 KB. With each time up to ten minutes late, `compare` returned 436 MB, in 1.6 s. That grows with the square of the number of people.
- **A shift can't end at midnight in `TimeOfDay`.** `30m | 23:00` above `x   | [a)` is refused, as NOTES.md says.

The limits that the owner has already accepted are as README.md gives them: `a  #  b`, `123456789`, and a caller's type whose later times have fewer ticks.

### What I tried
- 60,000 generated sets of `Moment` lanes, around midnights, a year's end, a leap day and 1970, with many ties. Each that had a time was fitted, read back, checked in reverse order and compared with other data. Every verdict was right, and both sides of every picture read back, 58,000 of them refitted.
- Every character up to U+20000 in seven shapes of lane name, emoji included, drawn beside a margin's letter.
- Malformed and too-fine labels, the ends of each type of time, CR LF, a byte order mark, a second ruler, and a NaN.
- What the test runner prints for long, wide and non-ASCII failures.
- Fitting up to 200,000 events that were in order, reversed or tied. The time grew in proportion, to under 0.3 s.
- README.md's example from another package, and the demo.
