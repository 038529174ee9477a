# Notes

## Rules that must always hold
1. Marks in the same column have the same time, whichever lane they're in.
2. Time always increases to the right, across breaks too.
3. Every label is the time of its column. A ruler whose labels contradict its scale is refused.
4. Whatever is drawn reads back as exactly the data that I gave, or I'm told every time that has no column. That holds under my ruler, under a fitted one, and for both sides of a refitted picture, which share one ruler. Nothing is rounded or lost in a break, however near or far apart the times are.
5. No mark that I drew is ignored or guessed at. It's in the data, or in a comment whose `#` stands alone, or the diagram is refused.
6. A comparison passes only if my results are just what the diagram shows. Neither refitting nor the size of its picture ever changes whether it passes.
7. Only `Moment`'s `read_label` runs past midnight on clock times. Such a label is after the label before it, by at most a day, and only moves to the next day if it would be refused on the same one.
8. A `Moment` that's written with a space in place of its `T` is never read as two labels, and no fitted ruler looks like one.

## Other rules
- When drawing or fitting fails, it names every obstacle, and not just the first.
- Items that start together are read in the order of their rows, and drawn so as to keep that order.
- Each letter in a `=` row is a held value of its own, so `aa-` is two of them and doesn't match `a=-`. They're never merged, since they wouldn't read back exactly.
- Held values may overlap within a lane, on different rows, so that a faulty result can still be drawn.
- A row of held values that stops without `-` or `>` is refused, since it could mean either.
- A name can be used for only one lane. It can't be empty or invisible, have `|`, `=`, `#` or a control character, begin or end with a space, or end with a word such as `[a]`.
- A space with no width doesn't set a comment's `#` apart. A `#` that's refused is reported ahead of anything else on its line, and a tab before it adds nothing to its column.
- An invisible, private-use or unassigned character doesn't count as one column wide, and nor does any space but the ordinary one. So it can't be a letter.
- Any Unicode space pads a margin, such as a full-width or no-break one. A margin that shows nothing continues the lane above.
- A space in a row is the same as a dash, except that a held value carries on through spaces in a break, and that only spaces can come before a `<` or after a `>`. A `~` is only allowed in a column that has no time.
- A label or a step that's finer than its type is refused, and never rounded.
- A `TimeOfDay` ruler has no 24:00, so nothing can end at midnight. A `Moment` label can't have an offset from UTC.
- A `Moment`'s clock time never takes its day from its column, so it's refused if the scale puts it more than a day after the label before.
- A type of my own doesn't refuse a clock time that's one space after a date just because its `read_label` calls `Moment`'s.
- If a fitted ruler leaves out such a clock time and a break comes next, the `~` is two spaces after the date, so that the time keeps its column.
- If two letters have the same value, they match each other, and the first in the legend is drawn.
- Data that has only one time is fitted with the type's smallest step.
- A fitted length uses the largest units that it can, so ten days is `1w3d`. A step that I give is shortened in the same way, so `90m` is drawn as `1h30m`. Messages keep the long form, such as `1h30m0s`, and so does the first line of a refitted picture.
- A step that I give may be padded, as in a margin. A blank one counts as left out.
- With a step that I give, a time whose next column would be past the end of its type is named as off the ruler, as it is in drawing. An example is 23:30, with `1h` from 09:00.
- For a fitted `Moment` label after a break, the date "has changed" if it isn't that of the label before, whether or not that label spells it out.
- A clock time can carry a `Moment` ruler past the end of the year 9999, in reading and in fitting. A label there that needs its date can't be written.
- A label that wouldn't read back takes no room, so the times just after it are tried, and named, too. A time that needs no label is fitted even if it couldn't have one.
- In a refitted picture, an item or a lane that has another obstacle is still listed against my ruler, so "off the ruler" there means mine.
- When a failure is narrowed to one lane, that lane is refitted by itself, and only if it needs to be. The first difference is still worded as the whole picture lists it, so it may say "can't draw" of a result that's drawn below it.
- In choosing the first difference, an interval that leaves out its start ties with one that includes it. An item that ends before it starts still counts from its start.
