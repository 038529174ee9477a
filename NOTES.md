# Notes

## Open questions
SPEC.md is a brief, so these were decided here. The owner may want them otherwise.
- **Does each stretch between breaks have its own scale?** No, a ruler has one step throughout. Otherwise a mistyped label after a break would pass as a change of scale.
- **Is an "open" interval one that leaves out its end, or one that has no end?** Both can be drawn.
- **What if data can't be drawn for a reason other than its times?** Drawing fails and names it, as it does for a time between columns. That covers a value with no letter, a lane name that wouldn't read back, and an interval or held value that doesn't end after it starts.
- **Should a `#` that touches a mark or a name be refused?** It begins a comment, so `a--##--b` silently loses its `b`, and a lane named `#1` is skipped. The alternative is to ask for a space on each side of a comment's `#`, which would refuse `a--b# note`.
- **Should a whole number with a leading zero be refused as a label?** It's accepted, so that `00   05` works. But then `1 | 0123456789`, meant as a digit for each column, is silently read as the one label 123456789.

## Rules that must always hold
1. Marks in the same column have the same time, whichever lane they're in.
2. Time always increases to the right, across breaks too.
3. Every label is the time of its column. A ruler whose labels contradict its scale is refused.
4. What I draw reads back exactly, or I'm told every time that has no column. Nothing is rounded.
5. No mark that I drew is ignored or guessed at. It's in the data, or the diagram is refused.
6. A comparison passes only if my results are just what the diagram shows.

## Other rules
- Items that start together are read in the order of their rows, and drawn so as to keep that order.
- Each letter in a `=` row is a held value of its own, so `aa-` is two of them and doesn't match `a=-`. They're never merged, since they wouldn't read back exactly.
- Held values may overlap within a lane, on different rows, so that a faulty result can still be drawn.
- A row of held values that stops without `-` or `>` is refused, since it could mean either.
- A name can be used for only one lane. It can't be empty or invisible, have `|`, `=`, `#` or a control character, begin or end with a space, or end with a word such as `[a]`.
- Any Unicode space pads a margin, such as a full-width or no-break one. A margin that shows nothing continues the lane above.
- A space in a row is the same as a dash, except that a held value carries on through spaces in a break, and that only spaces can come before a `<` or after a `>`. A `~` is only allowed in a column that has no time.
- The columns under a label's own characters count as usual, so a break can't begin until after them.
- A label or a step that's finer than its type is refused, and never rounded.
- A `TimeOfDay` ruler has no times from midnight on, so there's no 24:00. A `Moment` label can't have an offset from UTC.
- If two letters have the same value, they match each other, and the first in the legend is drawn.
